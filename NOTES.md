# Notes

## Open questions
1. **Is reading a struck note one of a moderator's powers?** The ticket's list for their own tip doesn't name it, but its rule covers every power. So on their own tip it's hidden from them, as it is from any member.
2. **An author who keeps rewording a tip can hold off its takedown,** since a moderator is asked to read the new words first. Disabling the author stops that. Should a takedown go through whatever the tip says by then?

## Rules that must always hold

### Who may do what
| | May see | May do |
|-|-|-|
| A visitor | Nothing but the welcome screen, since reports say where people were, and when | Join, or sign in |
| A member | Tips, reports, strikes and their own saved list | Post tips, report trips, withdraw their own reports, save tips, flag other people's reports |
| A moderator | Also flags, tips that were taken down, and the list of accounts | Also strike and restore other people's reports, strike all of a member's at once, take tips down, invite and disable members |
| An admin | The same | Also give out roles |

Nobody uses a moderator's powers on their own tip or its reports. There a moderator or an admin is just a member: they can't strike, restore or let stand a report, see others' flags or struck notes, or take the tip down once someone else has reported.

### The verdict
1. Reports count in order of travel date. When they were filed makes no difference.
2. The turning point is the date that leaves the fewest reports on the wrong side: failures before it, and successes on or after it. A tie goes to the later date. "It hasn't stopped" counts as the latest date of all.
3. One member's reports alone never make a tip dead. It's dead only if at least two members have failed since its turning point, and there would still be a turning point with any one member's reports left out.
4. A report that's struck or withdrawn counts for nothing.
5. On the front page, old praise only breaks a tie, and a dead tip never ranks above a living one.

### Reports and tips
6. Nobody posts a tip or files a report from someone else's account.
7. Only I can withdraw my report, and nobody can change what it says.
8. Nobody reports a trip that hasn't happened yet, or reports on a tip twice for one travel date.
9. Only a moderator strikes or restores a report, and never their own or one on their own tip. A strike shows who made it, and why.
10. A struck report can't be withdrawn, so it can't be filed again to get round the strike.
11. Only its author can reword a tip, and only while nobody else has reported on it.
12. Only a moderator who isn't its author can take down someone else's tip, or one that others have reported on.

### Saved tips and flags
13. Only I can see or change my saved list. Moderators and admins can't.
14. A tip on my saved list is flagged for as long as it's dead. While it's taken down, it's listed as that instead.
15. Only moderators can tell who has flagged a report, and not if it's their own or on their own tip.

### One person, one voice
16. No member, whatever their role, adds more than 50 reports or 10 tips in a UTC day.
17. Nobody joins or is invited with the inbox or the name of another account or invitation, even when two try at once.

## Other rules
- **"In doubt"** is a tip that has a turning point but doesn't meet rule 3, and nobody is warned of it. Failures from two members aren't enough, since one person could then kill any tip that had ever failed for someone else.
- **Every report counts toward the one turning point.** So one member's successes, even the author's, can keep a tip alive or bring it back until they're struck. A dead tip stays dead until its later successes match its failures, and the page shows its recent successes meanwhile.
- **Ranking.** Each member counts once for a tip, by their latest trip in the last 90 days, going by UTC. A tip's score is `worked / (worked + failed + 2)`. Ties go to fewer recent failures, then the latest success, then the newest tip.
- **Statuses.** A tip with no turning point is "Working" if it has a recent success, and otherwise "Unconfirmed".
- **Travel dates** run from the year 2000 to the latest day that has begun anywhere on earth. They may be from before the tip was posted, and an author may report on their own tip.
- **A new or changed title, airline or name** has no control character, and at least one character that's neither white space nor a Unicode format character. Those that are already saved carry on, even when the rest of their tip is edited.
- **The daily limits** count what was accepted. A refused try uses none, and withdrawing, striking, taking down or restarting gives none back. The refusal says when they can go on, and the form keeps what they typed.
- **Rewording a tip** that people have saved, but that nobody else has reported on, doesn't tell the savers.
- **A report is refused once** if the tip was reworded while the member was reading it.
- **A struck report** stays in the list, crossed out, and is left off the timeline. Only its member and the moderators see its note, apart from one whose tip it's on.
- **Striking all of a member's reports,** on the People screen, takes one reason, and the moderator first confirms how many, and is asked again if that changes. It works on a disabled member too. Each becomes an ordinary strike, which can be restored singly. Those on the moderator's own tips are left, and they're told how many. Each tip is judged only on the end result, with the usual warnings and mail.
- **Flags** have no effect on a verdict. They're cleared when the report is struck, withdrawn or allowed to stand.
- **A warning** shows on the board and the saved list until it's dismissed or the tip comes back, and shows again if the tip dies again. Saving a tip that's already dead brings no warning.
- **Mail** goes to each saver when a tip dies, or is put back with a death that they haven't been mailed about, unless they've turned it off in Settings or been disabled. Someone who was mailed about that tip in the 30 days before only gets another if they've since dismissed its warning, or saved it anew. So if it comes back and dies again in that time, only the page warns them. A mail that's held up is tried for 30 days, goes only if their page still has the warning, and gives the date that's shown by then. One that the relay refuses outright isn't tried again, and counts as sent.
- **A tip that's taken down** keeps its reports, but takes no new ones and causes no warnings. Its author and the moderators can still open it, and those who saved it or reported on it see its title. An author puts back what they took down, and otherwise a moderator who isn't the author does. If an author's takedown hides someone else's report, as a moderator's of their own tip once could, any other moderator can put it back too.
- **A moderator can take down a tip that its author has hidden,** which binds the author as usual. Both reasons are shown. Lifting the moderator's leaves the tip hidden until its author puts it back.
- **A disabled member's** tips stay, and their reports count until they're struck.
- **Two addresses are one inbox** if they match, ignoring case and everything from the first "+" up to the "@". Someone who's joining is only told that theirs is taken once they've given the mailed code. An address with a "+" is used as it was typed.
- **Two names are the same** if they match, ignoring case, white space and format characters. Someone who's joining is told that theirs is taken once they've given the code, and can then choose another. "Admin" is kept for admins whom the server's settings add, and rule 17 never blocks adding one.
- **Accounts that already share an inbox or a name** carry on as they are, and such an invitation can be sent again. A disabled account keeps its inbox and its name, and so does an invitation until it's deleted.
