# Notes

No question about the spec is open. Comments in the code cite these rules by number.

## Rules that must always hold

### Who may do what
| | May see | May do |
|-|-|-|
| A visitor | Nothing but the welcome screen, since reports say where people were, and when | Join, or sign in |
| A member | Tips, reports, strikes and their own saved list | Post tips, report trips, correct and withdraw their own reports, save tips, flag other people's reports |
| A moderator | Also flags, tips that were taken down, and the list of accounts | Also strike and restore other people's reports, strike all of a member's at once, take tips down, invite and disable members |
| An admin | The same | Also give out roles |

1. Nobody uses a moderator's powers on their own report, or on their own tip or its reports. There a moderator or an admin is just a member.
2. Only a moderator strikes or restores a report, lets it stand, or can tell who has flagged it. A strike shows who made it, and why. Only its member and a moderator can read a struck report's note.
3. Only a moderator can take down someone else's tip, or one that others have reported on.
4. Nobody posts a tip or files a report from someone else's account.
5. Only its author can reword a tip, and only while nobody else has reported on it.
6. Only I can withdraw or correct my report, and nothing else changes what it says. I can do neither while it's struck, so I can't file it again to get round the strike.
7. Only I can see or change my saved list, and my notices and their mail are as private. Moderators and admins are no exception.

### The verdict and the ranking
8. Reports count in order of travel date, whenever they were filed. One that's struck or withdrawn counts for nothing.
9. The turning point is the date that leaves the fewest reports on the wrong side: failures before it, and successes on or after it. A tie goes to the later date. "It hasn't stopped" counts as the latest date of all.
10. One member's reports alone never make a tip dead. It's dead only if it *looks dead*, which means that at least two members have failed since its turning point, and there would still be a turning point with any one member's reports left out.
11. One member's reports never make a tip Back that's dead by everyone else's, or dead that's Back by everyone else's.
12. On the front page, old praise only breaks a tie, and a dead tip never ranks above a living one.

### Tips and reports
13. Nobody reports a trip that hasn't happened yet, or reports on a tip twice for one travel date.
14. A correction replaces my report whole, or leaves it as it was. The two versions never both count.
15. No member, whatever their role, adds more than 50 reports or 10 tips in a UTC day.

### Moderation
16. No flood of reports keeps a moderator from opening Moderation, whoever's tip it's on.

### Saved tips, warnings, notices and mail
17. A tip on my saved list is flagged for as long as it's dead. While it's taken down, it's listed as that instead.
18. Each recovery is news once to everyone who had the tip saved, and to nobody else.
19. My page never says that a tip is working again unless it has a good run.
20. If my last mail about a saved tip says that it works again, and I still get mail, I'm mailed when it dies.
21. Nobody is warned, given a notice or mailed about a state that a tip only passes through during a correction.

### Accounts
22. Nobody joins or is invited with the inbox or the name of another account or invitation, even when two try at once. Respelling a domain doesn't make it another inbox, and adding characters that can't be seen doesn't make another name.

## Other rules

### The verdict and the ranking
- **A tip's latest flyers** are the five members whose latest counted trips are most recent, or all if fewer, each counted by that trip. On one date, failures count as later.
- **A tip has a good run** while its three latest flyers all succeeded, on or after its turning point if it has one. That takes three flyers, but their trips may be of any age.
- **A tip's status** is the first of these that fits.
  1. "Dead": it looks dead (rule 10), at least two latest flyers failed, and either at most one of them succeeded, or at most one member has reports on the wrong side.
  2. "Back": it has a turning point and a good run. With no success in the last 90 days, it's "Unconfirmed" instead.
  3. "Hit or miss": it has no good run, and either it looks dead, or at least two latest flyers failed and at least one succeeded.
  4. "In doubt": it has a turning point.
  5. "Working" if it has a success in the last 90 days, and otherwise "Unconfirmed".
- **A Back tip** is back since its first success that's dated after its last failure. Its timeline marks that date, ends its shading there, and doesn't draw the successes from then on as wrong, even once it's "Unconfirmed".
- **A hit-or-miss tip** says how many of its latest flyers succeeded.
- **In the ranking,** every tip that isn't dead is living. Each member counts once for a tip, by their latest trip in the last 90 days, going by UTC. A tip's score is `worked / (worked + failed + 2)`. Ties go to fewer recent failures, then the latest success, then the newest tip.
- **"Recently departed"** lists the four dead tips with the latest turning points, latest first. It follows the search and the topic filter, but not the status filter.

### Tips and reports
- **Travel dates** run from the year 2000 to the latest day that has begun anywhere on earth. They may be from before the tip was posted, and an author may report on their own tip.
- **A new or changed title, airline or name** has no control character, and at least one character that can be seen. It's kept as it was typed.
- **A character can't be seen** if it's white space, one of Unicode's format or default ignorable characters, or the blank Braille pattern U+2800.
- **The daily limits** count what was accepted, and withdrawing, striking, taking down or restarting gives none back. The refusal says when they can go on, and the form keeps what they typed.
- **A report or a takedown is refused** if the tip was reworded while that person was reading it. They can then try again.
- **Correcting a report,** from the tip's screen or the Logbook, opens a form with its date, outcome and note, which have a new report's limits. A refusal says why, and the form keeps what they typed. Cancelling, or saving with nothing changed, does nothing. Any other correction uses one of the day's 50 reports.
- **Once a report is withdrawn or corrected,** a screen that still shows the old version can't correct, withdraw, flag or strike it, or let it stand. The refusal says that it has been withdrawn or corrected.

### Moderation
- **Flags** have no effect on a verdict. A member's second flag on a report replaces their first. They're cleared when the report is struck, withdrawn, corrected or allowed to stand.
- **A struck report** stays in the list, crossed out, and is left off the timeline. It still takes up its member's travel date, and still keeps the tip's author from rewording it or taking it down.
- **Striking all of a member's reports,** on the People screen, takes one reason. The moderator first confirms how many, and is asked again if that changes. It works on a disabled member too. Each becomes an ordinary strike, which can be restored singly. Those on the moderator's own tips are left, and they're told how many. Each tip is judged only on the end result.
- **A tip that's taken down** keeps its reports, but takes no new ones or corrections, and shows no warnings or notices until it's put back. Its author and the moderators can still open it, and those who saved it or reported on it see its title.
- **An author puts back what they took down,** and otherwise a moderator does. If an author's takedown hides someone else's report, as one in an old store may, any other moderator can put it back too.
- **A moderator can take down a tip that its author has hidden.** Both reasons are shown, and the author can't lift the moderator's. Lifting that leaves the tip hidden until its author puts it back.

### Saved tips, warnings and notices
- **The saved list** goes dead, in doubt, hit or miss, and then the rest. Tips that are taken down come last, under "Taken off the board", where "Forget it" unsaves one.
- **Warnings and notices** show on the board and the saved list. They show at once, however many savers there are, and their mail may take its time. A screen that's out of date can't dismiss a later one than it shows.
- **A warning** says that a saved tip has died. It lasts until it's dismissed or the tip is no longer dead, and shows again if the tip dies again. Saving a tip that's already dead brings none.
- **A tip recovers** the first time after each death that it has a good run, whatever change brought that about.
- **A notice** says that a saved tip has recovered, even to someone who saved it after it died. It lasts until they dismiss it, unsave the tip, or it dies again. Losing the good run only hides it, and brings no warning. If the run returns with no death between, that's no new recovery, so it brings no mail, and nothing for someone who saved the tip since.
- **Opening a store from before there were good runs** tells nobody anything. A tip that has a good run by then counts as recovered, and any other that has ever died can still recover. If a tip that's no longer called dead later dies, that's a new death.

### Mail
- **A saver is mailed about a warning or a notice,** within the limits below, unless they've turned that off in Settings or been disabled. A mail is about one death or recovery, and is never queued for them again once it has been sent. News from while a tip was down is mailed when it's put back.
- **A mail that's held up** is tried for 30 days. It's dropped as soon as a try finds that their page isn't showing its warning or notice, as when the good run has been lost, and then counts for nothing. One that the relay refuses outright isn't tried again, and counts as sent.
- **A death's mail** gives the date that the page shows when it's sent. Someone who was mailed about that tip in the 30 days before only gets another if they've since dismissed its warning, saved it anew, or been mailed that it's working again. It waits until a recovery's mail that's on its way has been sent or dropped.
- **A recovery's mail** never comes within 30 days of another about that tip, counted from when the first was sent. One that may have been sent, as when the server crashed just then, counts as sent, though it's still tried again while the notice stands.

### Accounts
- **Two addresses are one inbox** if they match, ignoring case and everything from the first "+" up to the "@", with each domain in its ASCII spelling. An address with a "+" is used as it was typed.
- **Two names are the same** if they match, ignoring case and characters that can't be seen. "Admin" is kept for admins whom the server's settings add, and rule 22 never blocks adding one.
- **Someone who's joining** is only told that their inbox or name is taken once they've given the mailed code. They can then choose another name.
- **A new address's domain** has to be plain ASCII, whether it joins or is invited. The refusal says to use its ASCII spelling, and comes before any mail.
- **An invitation** keeps its inbox and its name until it's deleted. It can be sent again, even if an older release let it share those, or have a domain that isn't plain ASCII.
- **A disabled account** keeps its inbox and its name. Its tips stay, and its reports count until they're struck.
