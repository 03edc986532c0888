# Notes

## Open questions
1. **Should a held-up "working again" mail outlast a run that's lost and regained while the relay is down?** The ticket says that it goes only if its notice shows by then, and that a run's return brings no mail. So any try that finds the run lost drops it, and the saver then only gets the notice. Tries are up to ten minutes apart, so it may outlast a shorter loss. Keeping it instead would let a run's return bring a mail weeks later.
2. **Should Moderation's lists come in pages?** The ticket keeps their rows as they are, so each comes whole. The screen opens however many reports are struck, but their own tab shows an error once there are a few hundred thousand. A flood of flags, which have no daily limit, still slows the screen. README.md has the sizes.

## Rules that must always hold

### Who may do what
| | May see | May do |
|-|-|-|
| A visitor | Nothing but the welcome screen, since reports say where people were, and when | Join, or sign in |
| A member | Tips, reports, strikes and their own saved list | Post tips, report trips, correct and withdraw their own reports, save tips, flag other people's reports |
| A moderator | Also flags, tips that were taken down, and the list of accounts | Also strike and restore other people's reports, strike all of a member's at once, take tips down, invite and disable members |
| An admin | The same | Also give out roles |

Nobody uses a moderator's powers on their own tip or its reports, and reading a struck note is one of those. There a moderator or an admin is just a member: they can't strike, restore or let stand a report, see others' flags or struck notes, or take the tip down once someone else has reported.

### The verdict
1. Reports count in order of travel date. When they were filed makes no difference.
2. The turning point is the date that leaves the fewest reports on the wrong side: failures before it, and successes on or after it. A tie goes to the later date. "It hasn't stopped" counts as the latest date of all.
3. One member's reports alone never make a tip dead. It's dead only if it *looks dead*, which means that at least two members have failed since its turning point, and there would still be a turning point with any one member's reports left out.
4. A report that's struck or withdrawn counts for nothing.
5. On the front page, old praise only breaks a tie, and a dead tip never ranks above a living one.

### Reports and tips
6. Nobody posts a tip or files a report from someone else's account.
7. Only I can withdraw or correct my report, and nothing else changes what it says.
8. Nobody reports a trip that hasn't happened yet, or reports on a tip twice for one travel date.
9. Only a moderator strikes or restores a report, and never their own or one on their own tip. A strike shows who made it, and why.
10. A struck report can't be withdrawn or corrected, so it can't be filed again to get round the strike.
11. Only its author can reword a tip, and only while nobody else has reported on it.
12. Only a moderator who isn't its author can take down someone else's tip, or one that others have reported on.

### Saved tips and flags
13. Only I can see or change my saved list. Moderators and admins can't.
14. A tip on my saved list is flagged for as long as it's dead. While it's taken down, it's listed as that instead.
15. Only moderators can tell who has flagged a report, and not if it's their own or on their own tip.

### One person, one voice
16. No member, whatever their role, adds more than 50 reports or 10 tips in a UTC day.
17. Nobody joins or is invited with the inbox or the name of another account or invitation, even when two try at once. Respelling a domain doesn't make it another inbox, and adding characters that can't be seen doesn't make another name.

### Tips that come back
18. One member's reports never make a tip Back that's dead by everyone else's, or dead that's Back by everyone else's.
19. Each recovery is news once to everyone who had the tip saved, and to nobody else.
20. If my last mail about a saved tip says that it works again, and I still get mail, I'm mailed when it dies.
21. Notices and their mail are as private as saved lists.

### Corrections
22. A correction replaces my report whole, or leaves it as it was. The two versions never both count.
23. Nobody is warned, given a notice or mailed about a state that a tip only passes through during a correction.

### Stale news
24. My page never says that a tip is working again unless it has a good run.

### Floods
25. No flood of reports keeps a moderator from opening Moderation, whoever's tip it's on.

## Other rules
- **A tip's latest flyers** are the five members whose latest counted trips are most recent, or all if fewer, each counted by that trip. On one date, failures count as later. It has a **good run** while its three latest flyers all succeeded, on or after its turning point if it has one. That takes three flyers, so a tip that only two members have tried has none.
- **A tip's status** is the first of these that fits.
  1. "Dead": it looks dead (rule 3), at least two latest flyers failed, and either at most one of them succeeded, or at most one member has reports on the wrong side.
  2. "Back": it has a turning point and a good run. With no success in the last 90 days, it's "Unconfirmed" instead.
  3. "Hit or miss": it has no good run, and either it looks dead, or at least two latest flyers failed and at least one succeeded.
  4. "In doubt": it has a turning point. Failures from two members aren't enough to look dead, since one person could then kill any tip that had ever failed for someone else.
  5. "Working" if it has a success in the last 90 days, and otherwise "Unconfirmed".
- **A Back tip** is back since its first success that's dated after its last failure. Its timeline marks that date, ends its shading there, and doesn't draw the successes from then on as wrong, even once it's "Unconfirmed". A hit-or-miss tip says how many of its latest flyers succeeded.
- **Every report counts toward the one turning point.** So one member's successes, even the author's, can keep a tip from being dead until they're struck, though they can't make it Back.
- **The saved list** goes dead, in doubt, hit or miss, and then the rest.
- **Ranking.** Every tip that isn't dead is living. Each member counts once for a tip, by their latest trip in the last 90 days, going by UTC. A tip's score is `worked / (worked + failed + 2)`. Ties go to fewer recent failures, then the latest success, then the newest tip.
- **Travel dates** run from the year 2000 to the latest day that has begun anywhere on earth. They may be from before the tip was posted, and an author may report on their own tip.
- **A character can't be seen** if it's white space, one of Unicode's format or default ignorable characters, or the blank Braille pattern U+2800.
- **A new or changed title, airline or name** has no control character, and at least one character that can be seen. It's kept as it was typed. Those that are already saved carry on, even when the rest of their tip is edited.
- **The daily limits** count what was accepted. A refused try uses none, and withdrawing, striking, taking down or restarting gives none back. The refusal says when they can go on, and the form keeps what they typed.
- **Rewording a tip** that people have saved, but that nobody else has reported on, doesn't tell the savers.
- **A report is refused once** if the tip was reworded while the member was reading it.
- **Correcting a report,** from the tip's screen or the Logbook, opens a form with its date, outcome and note. They have a new report's limits, so it can't move to a day on which that member has another report on the tip. A refusal says why, and the form keeps what they typed. The tip is judged once, on the end result, with the usual warnings, notices and mail. Cancelling, or saving with nothing changed, does nothing. Any other correction uses one of the day's 50 reports.
- **Once a report is withdrawn or corrected,** a screen that still shows the old version can't correct, withdraw, flag or strike it, or let it stand. The refusal says that it has been withdrawn or corrected.
- **A struck report** stays in the list, crossed out, and is left off the timeline. Only its member and the moderators see its note, apart from one whose tip it's on.
- **Striking all of a member's reports,** on the People screen, takes one reason, and the moderator first confirms how many, and is asked again if that changes. It works on a disabled member too. Each becomes an ordinary strike, which can be restored singly. Those on the moderator's own tips are left, and they're told how many. Each tip is judged only on the end result, with the usual warnings, notices and mail. The warnings and notices show at once, however many savers there are, and the mail may take its time.
- **Flags** have no effect on a verdict. They're cleared when the report is struck, withdrawn, corrected or allowed to stand.
- **A warning** shows on the board and the saved list until it's dismissed or the tip is no longer dead, and shows again if the tip dies again. Saving a tip that's already dead brings no warning.
- **A tip recovers** the first time after each death that it has a good run, whatever change brought that about. Everyone who has it saved at that moment gets a notice on the board and the saved list, even if they saved it dead. That lasts until they dismiss it, unsave the tip, or it dies again, and only shows while the tip has a good run. Saving it afterwards brings none, and a screen that's out of date can't dismiss a later recovery's.
- **Losing a good run** brings no warning unless the tip dies. If the run returns with no death between, a notice that wasn't dismissed shows again. That's no new recovery, so it brings no mail, and nothing for someone who saved the tip since.
- **A death's mail** goes to each saver when a tip dies, or is put back with a death that they haven't been mailed about, unless they've turned it off in Settings or been disabled. Someone who was mailed about that tip in the 30 days before only gets another if they've since dismissed its warning, saved it anew, or been mailed that it's working again. Otherwise, if it dies again in that time, only the page warns them. A mail that's held up is tried for 30 days, goes only if their page still has the warning, and gives the date that's shown by then. One that the relay refuses outright isn't tried again, and counts as sent.
- **A recovery's mail** goes to each saver who has its notice, and the setting, disabled members, takedowns, delays and crashes work as they do for a death's. So one that's held up is dropped if a try finds that their notice isn't showing. Nobody gets two about one tip within 30 days, counted from when the first was sent. One that was dropped counts for nothing. One that may have been sent, as when the server crashed just then, counts as sent, though it's still tried again while the notice stands. A death's mail waits until a recovery's that's on its way has been sent or dropped.
- **The upgrade** to these statuses tells nobody anything. A tip that has a good run by then counts as recovered, and any other that has ever died can still recover. If a tip that the upgrade stops calling dead later dies, that's a new death.
- **A tip that's taken down** keeps its reports, but takes no new ones or corrections, and shows no warnings or notices until it's put back. Its author and the moderators can still open it, and those who saved it or reported on it see its title. An author puts back what they took down, and otherwise a moderator who isn't the author does. If an author's takedown hides someone else's report, as a moderator's of their own tip once could, any other moderator can put it back too.
- **A takedown is refused** if the tip was reworded while the moderator was reading it. So an author who keeps rewording a tip can hold that off, until they're disabled.
- **A moderator can take down a tip that its author has hidden,** which binds the author as usual. Both reasons are shown. Lifting the moderator's leaves the tip hidden until its author puts it back.
- **A disabled member's** tips stay, and their reports count until they're struck.
- **A new address's domain** has to be plain ASCII, whether it joins or is invited. The refusal says to use its ASCII spelling, and comes before any mail. An account or an invitation that already has another domain carries on under that spelling, and such an invitation can be sent again.
- **Two addresses are one inbox** if they match, ignoring case and everything from the first "+" up to the "@", with each domain in its ASCII spelling. Someone who's joining is only told that theirs is taken once they've given the mailed code. An address with a "+" is used as it was typed.
- **Two names are the same** if they match, ignoring case and characters that can't be seen. Someone who's joining is told that theirs is taken once they've given the code, and can then choose another. "Admin" is kept for admins whom the server's settings add, and rule 17 never blocks adding one.
- **Accounts that already share an inbox or a name** carry on as they are, and such an invitation can be sent again. A disabled account keeps its inbox and its name, and so does an invitation until it's deleted.
