// Runs the built server, and times calls to it.
import error
import exec
import json
import settings
import tasks
import web

// The server writes its log, and the mail that it would send, to `log`.
pub fn serve<E>(folder: Path, log: Path, work: fn() fails E) {
  program = Env.get("PROGRAM") else panic("set PROGRAM to the built server")
  variables = [exec.any_env("DATA", "{folder}"), exec.EnvVar { name: "SMTP", value: "log" }]
  :started(server) = exec.start("{program}", exec.Start {
    settings: variables,
    error: :file(log, :truncate),
  }) else panic("the server didn't start")

  started = Clock.monotonic()
  while tasks.sleep(50ms) is :woke and site().send("/healthz", web.Request {}).status() != 200 {
    check(Clock.monotonic() - started < 30s, "the server starts")
  }

  work()
  _ = exec.stop(server, :kill, 1s)
}

fn site() -> web.Client {
  url = settings.url("URL") else panic("set URL to the server's address, and PORT to its port")
  web.Client { site: web.site(url), timeout: 60s }
}

pub data Caller { name: Text, cookie: Text }
pub data Answer { body: json.Tree, time: Duration }

pub fn sign_in(name: Str) -> Caller {
  details = json.fill(`{"email": ?, "password": "a-password"}`, "{name}@example.com")
  response = site().post("/_calls/account/sign_in", :json(details))
  Caller {
    name,
    cookie: (response.header("set-cookie") else panic("there's no session")).cut(';').0,
  }
}

pub fn Caller.call(self, path: Url, arguments: Str = `{}`) -> Answer {
  started = Clock.monotonic()
  response = site().request(path, web.Request {
    method: "POST",
    headers: [("cookie", @cookie)],
    credential_headers: web.allow_credential_headers(),
    body: :json(arguments),
    max_body: 1 << 30,
  })

  time = Clock.monotonic() - started
  Answer { body: response.parse_json<json.Tree>(), time }
}

pub fn Answer.rows(self) -> [json.Tree] {
  :list(rows) = @body else panic("that's a list")
  rows
}

pub fn check(holds: Bool, what: LogLine) {
  if not holds { fail error.other("expected that {what}") }
}
