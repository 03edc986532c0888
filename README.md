# Does This Tip Still Work?

A tip board for frequent flyers. Members post tips and report how each went on the day that they flew. The board finds the date on which a tip stopped working, draws its reports on a timeline, ranks tips by recent success, and warns the people who saved one that has died, on the page and by email. Moderators strike false reports. NOTES.md has the rules, and the questions that are still open.

    stet run --watch    # serves it at http://127.0.0.1:8081, and prints the mail that it would send
    stet test           # runs the tests, which need Node 22.15 or later
    stet prove          # proves the claims

It starts with no settings and no data. Anyone can join, with a code that's mailed to them. To have someone who can moderate, set ADMIN_EMAIL and ADMIN_PASSWORD.

Start reading at src/turning_point.stet, src/verdict.stet and src/ranking.stet, which are the idea. src/rows.stet is what's saved, src/rules.stet is how that may change, and src/access.stet says who may see and do what. The page is in site/.

## What's proved
For any list of reports, in any order:
- No date leaves fewer on the wrong side than the turning point, and every later date leaves more. There's no turning point just when no date beats "it hasn't stopped".
- A tip is judged dead exactly when two members have failed since its turning point, and it would still have one without any one member's reports. So nobody can kill a tip that's fine by everyone else's.

Choosing a tip's reports, leaving out the struck ones and showing the verdict are only tested.

Sorting the board loses no tip, and never puts a dead one above a living one, or a living one with no recent success above one that has some. Counting recent successes, the rest of the order, the filters and the pages are only tested.

No change that the server can make breaks these:
- Nobody posts or reports in someone else's name, or changes what a report says.
- Members withdraw only their own reports, and not those that are struck.
- Only a moderator strikes or restores a report, never their own, and a strike bears their name.
- Only its author rewords a tip, and only they or a moderator take it down. An author who isn't a moderator can do neither once others' reports have been found on it. Finding those is only tested.
- No report is dated after the latest day on earth. Working out that day is only tested.
- Only its owner changes a saved list.

That the changes which should be allowed do go through is only tested.

## What's checked in other ways
- **Checked on every change:** nobody reports on a tip twice for one day, flags are raised and dismissed by the right people, and each death of a tip is recorded.
- **Checked by the compiler:** only two functions can open a saved list. One opens the caller's own, and only the code that mails warnings can call the other.
- **Only tested:** that no reply gives away a saved list or a flag, the warnings and their mail, and everything on the page. The tests include screens that are out of date, people acting at once, lost replies and crashes.

The board is worked out afresh for each request. With 1,000 tips and 50,000 reports, that took about 75 ms, and the server used 65 MB.

## Stet's parts
The page uses the look, data_table and its pagination, dialog, toasts, tabs, menus, tooltips, avatar and icons. The board and a tip's reports are lists and not data tables, since their order is their meaning. It leaves out combobox, since an airline is free text with no list to pick from; zoomable, since the timeline fits any width; and shortcuts, since there are few commands.

## Putting it online
Stet's pages are experimental.

For a hosting service, run `stet release --verify --target x86_64-linux-gnu` and then `stet deploy docker`, which adds a Dockerfile and out/backup. Ship everything in out/, and give it these settings. `stet doc DEPLOY BACKUPS` has the rest.
- HOST=0.0.0.0 serves other machines, and PORT is 8080 by default. HOSTS lists the names that people call it by, separated by commas, such as notes.example.com or a router's nas.lan or nas.fritz.box. The server refuses any other, apart from an address or a local name such as localhost.
- STET_BEHIND_PROXY=https says that a proxy in front of it handles TLS. With no proxy, as on a local network, set it to `none`. Passwords and cookies then travel unencrypted.
- DATA is the folder that it saves in, which has to be on a disk that lasts. After the first start, set DATA_THERE=1, so that it won't start empty if that disk is missing. Back it up with `out/backup --from FOLDER --to NEW_FOLDER`, and never with cp.
- ADMIN_EMAIL and ADMIN_PASSWORD add an admin. Use an address that's yours, since its mail can reset the password. If no admin can sign in, a new address adds another. Admins appoint moderators on the People screen, and can demote or disable each other.
- SMTP is the mail relay's HOST:PORT, and SMTP_LOGIN is user:password@HOST if it needs a login. MAIL_FROM is the sender's address, and SITE_URL is where a mail's links lead.
