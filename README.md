# Does This Tip Still Work?

A tip board for frequent flyers. Members post tips and report how each went on the day that they flew, and can correct or withdraw a report. The board finds the date on which a tip stopped working, draws its reports on a timeline, and ranks tips by recent success. A tip's five latest flyers show whether it's dead, hit or miss, or back. The people who saved it hear when it dies and when it works again, on the page and by email. Moderators strike false reports, one at a time or all of a member's at once. NOTES.md has the rules, and the questions that are still open.

    stet run --watch    # serves it at http://127.0.0.1:8081, and prints the mail that it would send
    stet test           # runs the tests, which need Node 22.15 or later
    stet prove          # proves the claims

It starts with no settings and no data. Anyone can join, with a code that's mailed to them. To have someone who can moderate, set ADMIN_EMAIL and ADMIN_PASSWORD.

One inbox is one member, and no two get the same name. But someone with two real inboxes still counts twice, and look-alike letters aren't caught, so "Ann" with a Cyrillic A is another name. A new address's domain has to be plain ASCII, as in max@xn--bcher-kva.example. An older account or invitation with another domain carries on, and its ASCII spelling counts as taken. That leaves a limit: two accounts that already spell one inbox differently both still count, and so would a new one if the mail relay converts an old domain differently than the server does.

Start reading at src/turning_point.stet, src/flyers.stet, src/verdict.stet and src/ranking.stet, which are the idea. src/rows.stet is what's saved, src/rules.stet is how that may change, and src/access.stet says who may see and do what. The page is in site/. The lemmas/ folders hold steps of proofs, and can be skipped.

## What's proved
The rules below share these limits:
- The proofs are about calls that return. They take the store's word for its tables and indexes, and for who is signed in with which role.
- They cover what the server sends. Apart from the chart's counts, how the page draws it is only tested.
- Where a change "goes through", it's proved that its own code doesn't refuse it. That it then passes the checks that run on every change is only tested.
- For mail, they cover who is owed one, and what's put on record. The sending is only tested: its address, its words, its retries, and leaving out disabled members. So is that each mail is in the end sent or dropped, and that the record says which. After a crash, a mail can arrive twice.
- Deaths and recoveries are proved of a new server and of each change after that. For rows that another release saved, see the upgrade, below.

**The verdict**
- It's worked out from just that tip's reports that are still there and aren't struck, each once.
- No date leaves fewer on the wrong side than the turning point, and every later date leaves more. There's no turning point just when no date beats "it hasn't stopped".
- Its latest flyers are the five members with the most recent trips, or all if fewer, each by their latest, with failures last on one date.
- A tip is judged dead, back or hit or miss exactly when NOTES.md says, and with the right "back since" date and count of flyers. A tip that has come back is shown as "Back" while some member's latest trip is a success in the last 90 days, and otherwise as "Unconfirmed". NOTES.md asks for any success in those days, and that the two agree is only tested.
- No member's reports can kill a tip that has no turning point by everyone else's. A moderator's strikes can, and so can one person with two accounts.
- No member's reports make a tip back that's dead by everyone else's, or dead that's back by everyone else's.
- A tip's screen and its card on the board are sent the status, the dates and the count that its verdict gives. That a card's 90 days end today, which decides whether it says "Unconfirmed", is only tested.
- The reports that a tip's screen is sent as unstruck have just the dates and outcomes that count. Each bar of "Why this date?" says how many of the chart's reports its days would leave on the wrong side. Giving the chart just the unstruck reports, and placing its bars, are only tested.

**The ranking**
- Each member counts once, by their latest trip in the 90 days. That rests on nobody having two trips on one day, which is checked on every change.
- Each page of the board has the living before the dead, and then goes by score, fewer recent failures and the latest success. So old praise never puts a tip above a living one that has lately done better.
- With no filter, a tip is only left off the first page if that page is full and the tip outranks none on it. The filters, the later pages' contents, the list of latest deaths, and that the newest tip wins a full tie are only tested.

**Warnings**
- Any change that kills a tip adds one to its count of deaths, and makes that news to everyone who had saved it. Nothing else changes the count.
- A member's warnings are just their saved tips that are dead, on the board, and have died since they saved them or last dismissed a warning. Dismissing clears only the death that it names, and saving a tip again clears none.
- A saved list has each of its tips that's on the board, marked as dead just while it is. Its order is only tested.
- A death, a recovery or putting a tip back schedules one round of mail, as a job that belongs to that tip. A claim can't read what a job holds. So that the round is then made for the same tip, and even after a crash, is only tested.
- A round queues one mail about a death for each saver who then has its warning and wants mail, and none for anyone else. It leaves out those who were mailed about that death already. It also leaves out those who were mailed about an earlier one in the last 30 days, unless they've since dismissed it, saved the tip anew, or been mailed that it works again. If their mail about a recovery is still on its way, this one is queued once that has been sent or dropped.
- A mail is only sent if, just before, its member still had that warning and wanted mail. The tip can still recover while the mail is on its way, and that news can arrive first.

**Recoveries**
- A tip awaits a recovery from each death until its first good run. A change gives a member a new notice just when it brings that run to a tip that they had saved.
- A member is sent just their notices about tips that are on the board and have a good run. A run that's lost and regained with no death between gives nobody a new notice, and schedules no round of mail. Dismissing clears only the recovery that it names, and saving a tip again clears none.
- A round queues a mail about a recovery for each saver who then has its notice and wants mail, and for nobody else. It leaves out those who have one on its way, were mailed about that recovery already, or were mailed about another of that tip's in the last 30 days.
- That mail is only sent if, just before, the tip had a good run, and its member still had that notice and wanted mail.
- If the last mail on record says that a tip works again, a saver who wants mail is owed one about its next death, however lately they were mailed.

**Corrections**
- A member can correct only their own report, while it's still there, isn't struck, and its tip is on the board. If they change anything, the travel date has to have begun, they can't have another report on that tip for that date, and they need one of the day's 50 left. Any such correction goes through. The limits on the year and the note are checked as each call is read.
- The new version takes the old one's place, under a new id, and the old one's flags go. No other report or flag changes. A refusal, or a save with nothing changed, changes nothing. That a crash leaves one version or the other is only tested.
- The tip is judged at most once, and only with the new version in place. If a correction changes neither whether the tip is dead nor whether it has a good run, no death or recovery is recorded, and no round of mail is scheduled. Otherwise savers hear of it as they do after any change.

**The upgrade**
- It counts no death, gives nobody a notice and records no mail. Afterwards, no living tip is on record as dead, and none that has a good run still awaits its recovery. That the last release had recorded every dead tip, and that this runs before any request, aren't proved.

**No change that the server can make breaks these**
- Nobody posts or reports from someone else's account, or changes what the report with a given id says.
- Members withdraw or correct only their own reports, and not those that are struck.
- Only a moderator strikes or restores a report, never their own or one on their own tip, and a strike bears their name.
- Only its author rewords a tip, and only while it has no report of anyone else's. Its revision goes up just when its wording changes.
- Only a moderator who isn't its author takes down someone else's tip, or one that has a report of anyone else's, or lifts such a takedown. An author's own takedown is only lifted by them, or by another moderator if it hides someone else's report.
- No tip or report is added that takes its member's count for the UTC day past 10 tips or 50 reports. The time when it was added never changes, and withdrawing or correcting a report gives none of the 50 back. That the counts find just that member's rows for that day is only tested.
- A new or changed title, airline or name has passed the check that it can be read. Which characters that check accepts is only tested.
- A report is only filed on a tip that's on the board, and never for a day that hasn't begun 14 hours ahead of UTC, if the clock is between 1970 and 8000.
- Members raise only their own flags, and only a moderator dismisses them, on someone else's report and someone else's tip. But a report's flags also go when it's withdrawn, corrected or struck, so its own member can clear them.
- Only its owner changes a saved list.
- Once a recovery's mail is on record as sent, no other recovery's is queued for that member and tip for 30 days.

Filing, withdrawing or striking a report, and saving a tip, are proved to go through whenever they're allowed. So is a moderator's takedown of a tip that they've read, unless there's a moderator's already. Striking all of a member's reports is proved to strike just their unstruck ones on other people's tips, and the numbers that it shows are only tested. A report is proved to be refused if it names an earlier revision of the tip. That the other changes go through is only tested.

**Secrets**
- Someone else's struck report is sent without its note, on the tip's screen, to anyone but a moderator whose tip it isn't.
- The function that opens a saved list for a query opens only the caller's. The functions that list flags refuse anyone but a moderator, and leave out that moderator's own reports and tips. The one that tells whether a report is flagged only looks for the caller's flag.

That whole replies are the same whatever those secrets are is only tested, as below.

## What's checked in other ways
- **Checked on every change:** nobody reports on a tip twice for one day, a recovery is only recorded on a good run, only staff set someone else's name, and nobody joins or is invited with an inbox or a name that's taken, or with a domain that isn't plain ASCII. Which addresses and names count as the same is only tested.
- **Checked by the compiler:** apart from the code that mails warnings and notices, and src/state.stet with its parts, only the functions under "Secrets" can read saved lists, flags or who has been mailed, or even count them. Apart from the upgrade, only the function that schedules their mail can record a death or a recovery, and only the mail code can record a mail. No request goes through every saved list.
- **Tested in two worlds,** which differ only in a secret: no reply to an outsider gives away a save, a warning, a notice or their mail, a dismissal, the mail setting, a flag, a struck note or an email address. That leaves out timing, and most of those tests can't call reset/set_password. In these tests, and the one of who may do what, the server starts a new day whenever a daily limit would refuse a probe (src/calendar.tests).
- **Tested against a plain model,** in src/routes.tests: after each of many random steps, corrections, bulk strikes, crashes, waits and mail outages, the board, the saved lists, the warnings, the notices and the mail are what NOTES.md says.
- **Timed on the built server,** by the scripts in test/: each of Moderation's calls takes under a second after each of 24 kinds of flood, and a strike that changes 750 widely saved tips goes through without holding up others. To check that each of its mails then goes once, which takes a few minutes, run `stet build` and then `PROGRAM=tmp/main PORT=8099 URL=http://127.0.0.1:8099 stet run slow/large_strike_mail.stet`.
- **Only tested:** everything on the page, and accounts. The tests include screens that are out of date, people acting at once, lost replies, crashes, and three stores that older releases saved, which are in src/old_store/.

The board is worked out afresh for each request. With 1,000 tips and 50,000 reports, that took about 75 ms, and the server used 65 MB. Striking 30,000 reports on 10,000 tips at once took 0.7 s. Correcting one of a tip's 9,860 reports took 15 ms. Joining or inviting looks at every account's address, which took 10 ms with 20,000.

With 20,000 saved lists, a strike that killed 750 tips took 0.05 to 0.08 s, and one that recovered as many took 0.07 to 0.1 s. Another member's save waited up to 0.08 s. Killing 10,000 tips took 0.9 s. Queueing the 750 tips' 300,000 mails and printing them to the log took 200 MB, and from 35 s to 150 s in different runs. With 10,000 struck reports on a moderator's own tip, their list took 0.01 s, and with 100,000 it took 0.1 s. With 300,000 it passed a request's memory limit, so its tab showed an error, though Moderation still opened at once with 1,000,000. With 10,000 flagged reports waiting, Chromium took 5 s to open it.

## Stet's parts
The page uses the look, data_table and its pagination, dialog, toasts, tabs, menus, tooltips, avatar and icons. The board and a tip's reports are lists and not data tables, since their order is their meaning. It leaves out combobox, since an airline is free text with no list to pick from; zoomable, since the timeline fits any width; and shortcuts, since there are few commands.

## Putting it online
Stet's pages are experimental.

For a hosting service, run `stet release --verify --target x86_64-linux-gnu` and then `stet deploy docker`, which adds a Dockerfile and out/backup. Ship everything in out/, and give it these settings. `stet doc DEPLOY BACKUPS` has the rest.
- HOST=0.0.0.0 serves other machines, and PORT is 8080 by default. HOSTS lists the names that people call it by, separated by commas, such as notes.example.com or a router's nas.lan or nas.fritz.box. The server refuses any other, apart from an address or a local name such as localhost.
- STET_BEHIND_PROXY=https says that a proxy in front of it handles TLS. With no proxy, as on a local network, set it to `none`. Passwords and cookies then travel unencrypted.
- DATA is the folder that it saves in, which has to be on a disk that lasts. After the first start, set DATA_THERE=1, so that it won't start empty if that disk is missing. Back it up with `out/backup --from FOLDER --to NEW_FOLDER`, and never with cp.
- ADMIN_EMAIL and ADMIN_PASSWORD add an admin. Use an address that's yours, since its mail can reset the password. If no admin can sign in, a new address adds another. Admins appoint moderators on the People screen, and can demote or disable each other.
- SMTP is the mail relay's HOST:PORT, and SMTP_LOGIN is user:password@HOST if it needs a login. MAIL_FROM is the sender's address, and SITE_URL is where a mail's links lead.
