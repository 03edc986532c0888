# Reviews

## 2027-01-09, at b12d2d4
I found one bug, in joining. I found none in corrections, the verdict or the ranking.

A number in brackets is a travel date, in days ago. Ann posts the tip, and Sam saves it before its first report.

### What I tried
- **The built server, with a mail relay of my own:** a correction by a visitor, another member and an admin; twelve at once; a repeat after killing the server; the edges of dates, notes and page numbers; and a slow relay.
- **The page, in scenes, some in Chromium:** the Correct form through a double click, other people's reports, an outage, lost replies, a reload and an ended session; saving odd notes unchanged; the Logbook's second page; withdrawing or striking a report just as it's corrected; the longest texts on a phone; and the chart's counts against a count by hand.
- **Other scenes:** ties, flipping an outcome back and forth, a crash during a mail, odd names and addresses, and the gaps listed below.
- **Not tried:** large stores, so README.md's timings are unchecked. I only read the upgrade.

### Bug: one inbox can have two accounts, and kill a tip alone
- **Input.** Join as "Max" with `max@bücher.example`, and then as "Moritz" with `max@xn--bcher-kva.example`, which is the same address in its ASCII spelling. Send the first straight to `POST /_calls/account/join`, since Chromium's email field respells it. Then Ann (30) succeeds, and Max (9) and Moritz (8) fail.
- **The right answer.** The second join is refused. README.md says "One inbox is one member", and rule 17 says that nobody joins or is invited with another account's inbox. NOTES.md only lists case and "+" as ways for two addresses to be one inbox, but the server itself mails these two to the same address.
- **What it did.** It mailed both codes to `max@xn--bcher-kva.example`, and made both accounts. The tip was "Dead", and Sam was mailed that it had stopped working. Inviting both spellings goes through too. This needs an inbox at a domain that isn't plain ASCII, so few people can do it.

### For the owner to decide
I saw each of these. NOTES.md or README.md allows them, but they could hurt a user.

**Notices and mail**
1. **"Working again" outlasts the report that caused it.** Ann, Bo and Cy each fail three times (62, 61, 60). Ed (20), Fy (19) and Gus (18) succeed, so Sam gets a notice and a mail. Gus corrects his to a failure, and Hal (3) and Ivy (2) fail. The three latest flyers have now failed, and the tip is "Hit or miss". Sam still has the notice that it's working again, and gets no warning or mail.
2. **Very old trips bring that notice and mail too.** Two members fail (900), and three succeed (800). Sam hears that it's working again, while its screen says "Nobody has tried it lately."
3. **A death's mail can arrive after the recovery's.** The relay stalled for 8 seconds on the death's mail, and the tip recovered meanwhile. Sam got "is working again" and then "has stopped working", for a tip that's "Working".
4. **A death's mail can be lost, or come twice.** If the relay answers 550 once, Sam never gets it. If the server crashes just as it's sent, he gets two.

**What one member can do**

5. **Shake off flags.** Ed adds a space to his flagged report's note. It leaves the moderators' queue, and still counts with the same date and outcome.
6. **Pass as someone else.** With an invisible U+FE0F after it, anyone can join as "Admin" or with another member's name. A name that's only U+3164 or U+2800, which are blank, is accepted too.
7. **Clear everyone's warning.** Five members fail (20 to 16), so the tip is dead. Its author files five successes (15 to 11). It's "Hit or miss", and Sam's warning is gone.
8. **Hold off a takedown, or swap a saved tip.** Ann reworded her tip before each of a moderator's three tries, and it stayed up. Sam's list had the new title, and he wasn't told.
9. **As a moderator, disable a member who reported a failure on their own tip,** though they can't strike that report.

**Other**

10. **"Working", though the five latest flyers failed.** Five members succeed and five fail, all on one day. The screen says "Yes, it still works." It isn't "Hit or miss", since failures count as later on one date, which leaves no success among the five.
11. **Someone who has filed the day's 50 reports can't correct one,** as NOTES.md's open question says.
