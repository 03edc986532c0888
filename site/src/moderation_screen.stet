// The moderators' desk. For anyone else its queries are refused, and they get the error page.
import locale
import extra/data_table { DataTable }
import widgets/tabs
import ../../src/flags
import ../../src/strikes { Struck }
import ../../src/takedowns { TakenDown }
import ./flag_queue { FlagQueue }
import ./layout { Shell }

table Desk   | label: Str {
  flagged    | "Flagged reports"
  struck     | "Struck reports"
  taken_down | "Tips taken down"
}

view ModerationScreen(edit show: Desk = :flagged) at "/moderation" in Shell {
  live queue = await Server.flags.queue()
  live taken_down = await Server.takedowns.list()

  <title>"Moderation"</title>
  <hgroup>
    <h1>"Moderation"</h1>
    <p>
      "Strike reports that are false, and not those that you disagree with. Your own reports and tips are left to other moderators. To strike all of a member's reports, find them in "
      <a href="/people">"People"</a>"."
    </p>
  </hgroup>
  <tabs.Tabs
    id="desk"
    aria-label="Moderation"
    items={Desk.all}
    selected={@show}
    on.select={@show = value}
  >
    view label(desk) { {desk.label} }
  </tabs.Tabs>
  <tabs.Panel id="desk">
    match @show {
      :flagged => <FlagQueue queue={@queue}/>
      :struck => <StruckReports/>
      :taken_down => <TakenDownList tips={@taken_down}/>
    }
  </tabs.Panel>
}

// These only pile up, so the screen doesn't wait for them, and only this tab fetches them.
view StruckReports() {
  live struck = Server.strikes.list()

  if @struck is some(rows) {
    <StruckTable rows={rows}/>
  } else if @struck.failure is some(error) {
    <p class="empty" role="alert">{error.message}</p>
  } else {
    <p class="empty" role="status">"Loading…"</p>
  }
}

view StruckTable(rows: List<Struck>) {
  live columns = [
    data_table.column("title", "Tip", cell_class: "wrap"),
    data_table.column("member", "Member", filter: true),
    data_table.column("traveled_on", "Travel date"),
    data_table.column("reason", "Reason", cell_class: "wrap"),
    data_table.column("moderator", "Struck by"),
    data_table.column("struck_at", "When"),
  ]
  live table = data_table.table(rows, row => row.id, @columns, default_sort: "-struck_at")

  if rows.is_empty() {
    <p class="empty">"No report has been struck."</p>
  } else {
    <DataTable table={@table} label="Struck reports">
      view cell(row, field) {
        match field {
          "title" => <a href="/tips/{row.tip_id}">{row.title}</a>
          "traveled_on" => "{locale.date(row.traveled_on)}"
          else => "{@table.cell_text(row, field)}"
        }
      }
    </DataTable>
  }
}

view TakenDownList(tips: [TakenDown]) {
  if tips.is_empty() { <p class="empty">"No tip has been taken down."</p> }
  <ul class="list">
    for tip in tips {
      <li>
        <div>
          <a href="/tips/{tip.id}">{tip.title}</a>
          <small>"{tip.ruling.by}: {tip.ruling.reason}"</small>
        </div>
      </li>
    }
  </ul>
}
