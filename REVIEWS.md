# Reviews

## 2027-01-09, at b12d2d4
I found one bug, in joining. I found none in corrections, the verdict or the ranking.

A number in brackets is a travel date, in days ago. Ann posts the tip, and Sam saves it before its first report.

### What I tried
- **The built server, with a mail relay of my own:** a correction by a visitor, another member and an admin; twelve at once; a repeat after killing the server; the edges of dates, notes and page numbers; and a slow relay.
- **The page, in scenes, some in Chromium:** the Correct form through a double click, other people's reports, an outage, lost replies, a reload and an ended session; saving odd notes unchanged; the Logbook's second page; withdrawing or striking a report just as it's corrected; the longest texts on a phone; and the chart's counts against a count by hand.
- **Other scenes:** ties, flipping an outcome back and forth, a crash during a mail, odd names and addresses, and the gaps listed below.
- **Not tried:** large stores, so README.md's timings are unchecked. I only read the upgrade.

### Bug: one inbox can have two accounts, and kill a tip alone
- **Input.** Join as "Max" with `max@bücher.example`, and then as "Moritz" with `max@xn--bcher-kva.example`, which is the same address in its ASCII spelling. Send the first straight to `POST /_calls/account/join`, since Chromium's email field respells it. Then Ann (30) succeeds, and Max (9) and Moritz (8) fail.
- **The right answer.** The second join is refused. README.md says "One inbox is one member", and rule 17 says that nobody joins or is invited with another account's inbox. NOTES.md only lists case and "+" as ways for two addresses to be one inbox, but the server itself mails these two to the same address.
- **What it did.** It mailed both codes to `max@xn--bcher-kva.example`, and made both accounts. The tip was "Dead", and Sam was mailed that it had stopped working. Inviting both spellings goes through too. This needs an inbox at a domain that isn't plain ASCII, so few people can do it.

### For the owner to decide
I saw each of these. NOTES.md or README.md allows them, but they could hurt a user.

**Notices and mail**
1. **"Working again" outlasts the report that caused it.** Ann, Bo and Cy each fail three times (62, 61, 60). Ed (20), Fy (19) and Gus (18) succeed, so Sam gets a notice and a mail. Gus corrects his to a failure, and Hal (3) and Ivy (2) fail. The three latest flyers have now failed, and the tip is "Hit or miss". Sam still has the notice that it's working again, and gets no warning or mail.
2. **Very old trips bring that notice and mail too.** Two members fail (900), and three succeed (800). Sam hears that it's working again, while its screen says "Nobody has tried it lately."
3. **A death's mail can arrive after the recovery's.** The relay stalled for 8 seconds on the death's mail, and the tip recovered meanwhile. Sam got "is working again" and then "has stopped working", for a tip that's "Working".
4. **A death's mail can be lost, or come twice.** If the relay answers 550 once, Sam never gets it. If the server crashes just as it's sent, he gets two.

**What one member can do**

5. **Shake off flags.** Ed adds a space to his flagged report's note. It leaves the moderators' queue, and still counts with the same date and outcome.
6. **Pass as someone else.** With an invisible U+FE0F after it, anyone can join as "Admin" or with another member's name. A name that's only U+3164 or U+2800, which are blank, is accepted too.
7. **Clear everyone's warning.** Five members fail (20 to 16), so the tip is dead. Its author files five successes (15 to 11). It's "Hit or miss", and Sam's warning is gone.
8. **Hold off a takedown, or swap a saved tip.** Ann reworded her tip before each of a moderator's three tries, and it stayed up. Sam's list had the new title, and he wasn't told.
9. **As a moderator, disable a member who reported a failure on their own tip,** though they can't strike that report.

**Other**

10. **"Working", though the five latest flyers failed.** Five members succeed and five fail, all on one day. The screen says "Yes, it still works." It isn't "Hit or miss", since failures count as later on one date, which leaves no success among the five.
11. **Someone who has filed the day's 50 reports can't correct one,** as NOTES.md's open question says.

## 2027-01-09, at e60ce98
This review looked where the one above didn't. I found two bugs, both in moderating a large store, and no wrong verdict or lost data. The bug above is still open.

### What I tried
- **Large stores, on the built server:** 20,000 members who each saved 20 of 1,000 tips, with 50,000 reports; floods of struck reports; and a tip with 10,000 reports in Chromium. The board took 30 ms, and that tip's screen 0.6 s. Where a store needed more than a day's reports from one member, a scratch build with higher daily limits filled it, and the committed program then ran on it.
- **The upgrade, from the releases at 14519df and 9a833ba,** each built and given 120 random tips, with one saver's mail held up. Every status matched a model that I wrote from NOTES.md. No notice came, and the held-up mail came once for each tip that was still dead.
- **Mail:** 25 savers whose mail the relay defers, among 20 good ones; a relay without SMTPUTF8; and odd titles.
- **Accounts:** a moderator resending or deleting an admin's invitation, a disabled invitee, two admins demoting each other at once, and ADMIN_EMAIL set to a member's address.
- **The page:** two people on one browser; a half-typed report through a takedown and a rewording; lost replies to a post and a save; bad addresses; and time zones at both ends of the earth. I also tried searches in other scripts.
- **Not tried:** backups, a TLS relay, and README.md's timings other than the board's.

### Bug 1: struck reports can lock a moderator out of the Moderation screen
- **Input.** Mo, a moderator, posts a tip. 200 members each file 50 failures on it, which the daily limit allows. An admin strikes all of each one's reports. Mo opens Moderation.
- **The right answer.** It opens at once, as it does for the admin, whose `strikes/list` gives the same 10,000 rows in 0.02 s. It's the only screen that shows flags, and README.md speaks of striking 30,000 reports.
- **What it did.** Mo's `strikes/list` took 27 s. In Chromium, the screen never opened, and said "The server can't be reached. Please try again." With 1,000 struck reports that call took 0.2 s, with 3,000 about 2 s, and with 7,000 it took 12 s. It doesn't wear off, since a struck report can't be removed.
- **One member can slow it for other moderators too.** Max files 7,000 reports on his own tip, which takes 140 days, and an admin strikes them all. Max then takes his tip down. The admin's call went from 0.01 s to 12 s, and stayed there once Max was disabled. It was quick again after the admin took the tip down as well.

### Bug 2: on a large board, striking all of a member's reports fails if it kills many tips
- **Input.** 20,000 members have each saved 20 of 1,000 tips. 750 of those each have 48 old successes, two failures (9 and 8), and a success from Max (1), which is 15 days of his reports. An admin strikes all of Max's reports.
- **The right answer.** All 750 are struck, those tips die, and their savers are warned, as NOTES.md says. With as many saved lists, README.md gives 1.3 s for a strike that recovers 750 tips.
- **What it did.** In each of three tries, it ran for 10 s and struck nothing. It answered 422, "this needs more CPU time than a request's limit of 10000 ms: nothing was saved, so ask for less at once". There's no way to ask for less, apart from striking them singly. Another member's save waited 9.5 s meanwhile.
- **Other sizes.** With 5,000 members it went through in 2.5 s. With 20,000, killing tips that nobody had saved took 0.5 s for 50, 7.7 s for 750 and 9.7 s for 1,000.

### The first review's bug may reach any inbox
`max@example.com` and `max@ｅxample.com`, with the full-width U+FF45, both joined by direct calls, and then killed a tip. That second domain's ASCII spelling is `example.com`, so it needn't take an unusual domain. But the server hands the address to the relay as it was typed, and only to one that offers SMTPUTF8. Whether the code reaches Max's inbox is up to the relay, and I had no real one to try.

### For the owner to decide
I saw each of these, and no rule forbids them. The numbers go on from the list above.

12. **A false death is never taken back, if few have flown.** Ann (30) and Bo (29) succeed, and Di (9) and Ed (8) fail, so a saver is mailed that the tip has stopped working. A moderator strikes both failures, and it's "Working". The saver gets no other mail, since a good run takes three flyers.
13. **"Working again", about a tip that they only ever knew as working.** Tia saves that tip after the strikes, and then Cy (1) succeeds. She gets the notice and the mail.
14. **A struck report can be filed again, one day off.** Ed's failure (8) is struck, and he files the same outcome and note for the next day (7). It counts, and the tip is dead again.
15. **One false report locks a tip for good.** After a moderator strikes the only report on Ann's tip, she still can't edit it or take it down.
16. **A crowded timeline looks the wrong way round.** With 10,000 reports, the nine in ten that fit the turning point overlap into a pale band, while those on the wrong side stay bold. So the years in which the tip worked look mostly red, and the time since it died looks mostly green.
