# Does This Tip Still Work?

Tips about upgrades and lounges collect praise for years after they stop being true. This is a tip board for frequent flyers that finds out when they stopped.

Members post tips, and report whether each worked on the day that they flew. The board finds the date that best separates a tip's successes from its failures, draws the reports on a timeline, and ranks tips by recent success. Those who saved a tip get a warning when it dies, and a notice if it recovers, on the page and by email. Moderators strike false reports. NOTES.md has the exact rules.

## Try it
Run these in one shell, from this folder. The first part starts a server with no data, which writes its mail to a log and doesn't send it.

```sh
stet build
demo=$(mktemp -d)
SMTP=log DATA=$demo/data tmp/main > $demo/log 2>&1 &
until curl -s -o /dev/null http://127.0.0.1:8080/healthz; do sleep 1; done
```

You could now do everything at http://127.0.0.1:8080. To save time, this makes the calls that the page would. Four members join, each with the code that's mailed to them. Ann posts a tip and Sam saves it. It works for Ann in January, and fails for Bo and Cy in March.

```sh
call() {  # a member, what they call, and its arguments
  curl -s -b $demo/$1 -c $demo/$1 -H 'content-type: application/json' -d "$3" http://127.0.0.1:8080/_calls/$2
}
mail_to() {  # waits for a mail to that member with that subject, and prints it
  until grep -q "to \"$1@example.com\": \"$2" $demo/log; do sleep 1; done
  grep -A 5 "to \"$1@example.com\": \"$2" $demo/log | sed -n 's/^[^ ]* mail: *//p'
}
report() {  # a member, their travel date, and how it went
  call $1 reports/file '{"tip_id": '$tip', "revision": 1,
    "story": {"traveled_on": "'$2'", "outcome": "'$3'", "note": ""}}' > /dev/null
}

for name in ann bo cy sam; do
  account='"name": "'$name'", "email": "'$name'@example.com", "password": "a-password"'
  call $name account/join "{$account}" > /dev/null
  code=$(mail_to $name "Your code" | sed -n 2p | tr -d '"')
  call $name account/join "{$account, \"code\": \"$code\"}" > /dev/null
done

tip=$(call ann tips/post '{"wording": {"title": "Ask at the gate", "details": "", "topic": "upgrades"}}')
call sam saved/set '{"tip_id": '$tip', "is_saved": true}' > /dev/null
report ann 2026-01-10 worked
report bo 2026-03-02 failed
report cy 2026-03-09 failed

call sam warnings/list '{}'; echo
mail_to sam "A tip that you saved"
```

Bo's failure only put the tip in doubt, since one member can never kill a tip. Cy's killed it, as of the day that Bo flew. So the last two lines print Sam's warning and his mail, with the tip's id in place of ID.

```text
[{"tip_id":"ID","title":"Ask at the gate","since":"2026-03-02","death":1}]
not sent, to "sam@example.com": "A tip that you saved has stopped working"
"Ask at the gate"
""
"Members' reports say that this stopped working on 2026-03-02. Before you count on it, see the latest at http://127.0.0.1:8080/tips/ID"
""
"You can turn these emails off at http://127.0.0.1:8080/account"
```

To see that warning and the timeline on the page, sign in as sam@example.com with the password `a-password`. Stop the server with `kill $!`. To try moderating, start it with ADMIN_EMAIL and ADMIN_PASSWORD set too.

## Working on it
    stet run --watch    # serves it at http://127.0.0.1:8081, and prints the mail that it would send
    stet test           # runs the tests, which need Node 22.15 or later
    stet prove          # proves the claims

The idea is in src/turning_point.stet, src/flyers.stet, src/verdict.stet and src/ranking.stet, so start there. src/rows.stet is what's saved, src/rules.stet is how that may change, and src/access.stet says who may see and do what. src/saver_mail.stet explains the mail. The page is in site/. src/definitions.stet defines the words that the claims about the store use. The lemmas/ folders hold only steps of proofs, so you can skip those.

## What's proved
The proofs are about what the server saves and sends, in calls that return. They take the store's word for its tables, and for who is signed in. They cover a new server and every change after that, but not rows that an older release saved.

**The verdict and the ranking**
- A tip is judged by just its reports that aren't struck or withdrawn. Its turning point leaves the fewest on the wrong side, and a tie goes to the later date.
- It's judged dead, back or hit or miss exactly when NOTES.md says, and its screen and its card are sent that verdict. When it's shown as "Unconfirmed" instead is only tested.
- No member's reports can kill a tip that has no turning point by everyone else's. Nor can they make a tip back that's dead by everyone else's, or the reverse.
- Each page of the board has the living before the dead, and then goes by recent success. With no filter, the first page leaves out no tip that outranks one on it. The filters, and which tips are on later pages, are only tested.
- Each bar of "Why this date?" has the right count for the reports that the chart is given.

**Warnings, notices and mail**
- Every death is news to everyone who had saved the tip. Every recovery is news to them, and to nobody else.
- A member is sent just the warnings and notices that they're due, and never a notice about a tip with no good run. Their saved list flags a tip just while it's dead.
- A death, a recovery or putting a tip back schedules one round of mail, as a job that belongs to that tip. A claim can't read what a job holds, so it's only tested that the round is then made for the same tip, and that each mail goes to the saver whom it was queued for.
- A round queues one mail for each saver who's owed one, and none for anyone else. That includes the limits of 30 days, and that someone who was last told that a tip works is owed mail when it dies.
- A mail is only sent if, just before, its member still had that warning or notice, and wanted mail.

**Who may do what**
- Nobody posts or reports from someone else's account, changes someone else's saved list, or withdraws or corrects someone else's report.
- Only a moderator strikes or restores a report, and never their own or one on their own tip. The rules for rewording a tip, taking it down and putting it back hold too.
- Nobody reports a trip on a day that hasn't begun anywhere, or goes past a daily limit. Counting a member's tips and reports for the day is only tested.
- A correction replaces a report whole or changes nothing, and the tip is only judged on the result.
- Filing, correcting, withdrawing, striking and saving aren't refused by their own code when they're allowed.
- A query can only open its caller's saved list. Only a moderator with no part in a report or its tip can list its flags. A tip's screen is sent a struck note only for such a moderator, or for the member who wrote it.

## What's only tested
- **The page, accounts and the sending of mail** are tested in scenes, which run the real page against the real server. They include people acting at once, lost replies, crashes, a failing relay, and four stores that older releases saved.
- **The whole server** is compared with a plain model of NOTES.md after each of many random steps, in src/routes.tests.
- **That no reply gives away a secret,** such as a save, a flag or an email address, is tested by playing a scene twice with only that secret changed. That leaves out timing, and mostly the call that sets a password.
- **Some rules are checked on every change,** which is refused if it breaks one. Nobody reports on a tip twice for one day, a recovery needs a good run, and nobody joins with an inbox or a name that's taken.
- **Floods of reports, a large strike and the example above** are run on the built server, by `stet test --scripts`. To check that each of that strike's mails goes once, which takes a few minutes, run `stet build` and then `PROGRAM=tmp/main PORT=8099 URL=http://127.0.0.1:8099 stet run slow/large_strike_mail.stet`.

## Known limits
**One person can still do some harm.**
- Someone with two real inboxes counts twice, and so can kill a tip. So can older accounts that share an inbox, which carry on, and so might a new one if the mail relay spells an old domain in ASCII differently than the server does. Look-alike letters aren't caught, so "Ann" with a Cyrillic A is another name.
- One member's successes, even the author's, can keep a tip from being dead, and so clear its warnings, until they're struck.
- A member can clear their report's flags by correcting it, and can file a struck report again under another date.
- Until someone else reports on a tip, its author can reword it without its savers being told. By doing that again and again, they can hold off a takedown until they're disabled.
- A moderator can disable a member who reported a failure on the moderator's own tip.

**The news can mislead.**
- If a false death is struck and only two members have flown the tip, its savers get no mail that takes it back. When a third succeeds, even those who only ever knew it as working hear that it's working again. Trips from years ago can bring that news too.
- If five members succeed and five fail on one day, the tip is "Working".
- A mail can come twice after a crash, and is lost if the relay refuses it outright. If the relay is slow, a death's mail can arrive after its recovery's.
- On a timeline with thousands of reports, those that fit the turning point blur into a pale band, so the few on the wrong side stand out most.

**It has been measured up to these sizes.**
- With 1,000 tips and 50,000 reports, the board took about 75 ms, and the server used 65 MB.
- With 20,000 members, a strike that killed 750 saved tips took under 0.1 s. Printing its 300,000 mails to the log then took from 35 to 150 s, and 200 MB. No real relay has been tried, and nor have backups.
- Moderation's lists come whole. The screen opens with a million struck reports, but their own tab, which works with 100,000, shows an error with 300,000. With 10,000 flagged reports waiting, it took 5 s to open, and flags have no daily limit.

## Putting it online
Stet's pages are experimental.

For a hosting service, run `stet release --verify --target x86_64-linux-gnu` and then `stet deploy docker`, which adds a Dockerfile and out/backup. Ship everything in out/, and give it these settings. `stet doc DEPLOY BACKUPS` has the rest.
- HOST=0.0.0.0 serves other machines, and PORT is 8080 by default. HOSTS lists the names that people call it by, separated by commas, such as notes.example.com or a router's nas.lan or nas.fritz.box. The server refuses any other, apart from an address or a local name such as localhost.
- STET_BEHIND_PROXY=https says that a proxy in front of it handles TLS. With no proxy, as on a local network, set it to `none`. Passwords and cookies then travel unencrypted.
- DATA is the folder that it saves in, which has to be on a disk that lasts. After the first start, set DATA_THERE=1, so that it won't start empty if that disk is missing. Back it up with `out/backup --from FOLDER --to NEW_FOLDER`, and never with cp.
- ADMIN_EMAIL and ADMIN_PASSWORD add an admin. Use an address that's yours, since its mail can reset the password. If no admin can sign in, a new address adds another. Admins appoint moderators on the People screen, and can demote or disable each other.
- SMTP is the mail relay's HOST:PORT, and SMTP_LOGIN is user:password@HOST if it needs a login. MAIL_FROM is the sender's address, and SITE_URL is where a mail's links lead.

## Stet's parts
The page uses the look, data_table and its pagination, dialog, toasts, tabs, menus, tooltips, avatar and icons. The board and a tip's reports are lists and not data tables, since their order is their meaning. It leaves out combobox, since an airline is free text with no list to pick from; zoomable, since the timeline fits any width; and shortcuts, since there are few commands.
