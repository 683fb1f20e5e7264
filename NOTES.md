# Notes

## Rules that must always hold
Who may see and do what:

| | Sees | Does |
|-|-|-|
| A visitor | The sign-in form | Nothing. People are invited |
| A clerk | The board, each shift's totals, including how many were removed, and their own tallies | Reports, replaces and withdraws their own tallies, at their assigned stage |
| A supervisor | That, everyone's tallies with their history, and the removals | Names the stages, sets the shifts, invites, assigns and disables clerks, strikes a tally with a reason, and records and cancels removals. Reports like a clerk, if assigned |
| An admin | What a supervisor sees | What a supervisor does, and gives roles |

1. Nobody sees or does more than that table says. So a clerk is never sent a colleague's tally or a strike on it, or a removal's cause, note or author.
2. A clerk has at most one tally for a shift. Reporting again replaces it, and never adds to it or moves it to another stage.
3. No tally or removal is for a shift that hasn't begun, and no removal is at Arrivals.
4. A clerk never gives the first tally to a shift whose day is more than 14 days before the depot's today. Such a shift is open to them just while it has a tally, and a removal isn't one. Otherwise their screen has no field for it, and says that a supervisor has to report it first.
5. Every change to a tally is on record. That record says only what happened, and is never altered.
6. A removal is never edited or deleted, and is never lost from the list. It can be cancelled once, with a reason, and then counts for nothing.
7. While any tally or uncancelled removal exists, stages can be renamed, but not added, removed or moved.
8. A shift is reported while it has a tally or an uncancelled removal. It then keeps its name and its hours, and no two shifts on offer overlap.
9. A stage's total for a shift is the sum of its clerks' tallies. Its backlog is exactly what the stage before it finished, minus what it finished and what was removed there. A negative one is flagged as a reporting gap, and is given no waiting time.
10. Parcels are taken to leave each stage oldest first. Within a shift the removed ones go first, and they never reach a later stage.
11. Every parcel is counted once: the arrivals equal all the backlogs, plus all those removed, plus those that the last stage finished. Unless there's a gap, the bars put exactly its backlog at each stage, and no removed parcel is shown waiting.
12. The question about a slip saves nothing, uses none of the day's saves, and never stops a count from being saved. "Save it" does just what Report or Replace does when there's no question.
13. No invitation can be accepted once its sender has been disabled, or has lost the right to send it. Its sender is whoever sent it last, whoever has since changed its role or asked for a new link. README.md gives this rule's limits.
14. A clerk's own withdrawal never makes their next report in that tab fail, unless rule 4 then closes the shift.
15. At any width from 320 to 1,280 pixels, nothing runs off either side of any screen, whatever names and figures it shows. Only a table may scroll sideways, within its own frame.

## Other rules that a user would notice
The team:
- Disabling someone withdraws even their expired invitations, and enabling them brings none back. A demotion goes by each invitation's role as it now stands. If any go, whoever made the change is told how many.
- A disabled person's tallies still count.
- A clerk who has moved can't correct a tally at their old stage, or report that shift again at the new one. A supervisor can move them back, or strike it.

Stages and shifts:
- A day has 1 to 6 shifts. Stages have different names, and one can't be removed while someone is assigned to it.
- A time zone is chosen by picking a suggestion or by typing its whole name, in any case, and with spaces or underscores. Any other words are refused.
- A shift belongs to the day on which it starts, in the depot's time zone. If a new zone dates a reported shift after today, it's on today's report screen.
- New shift times apply at once, to every shift that isn't reported. One that would overlap a reported shift is shortened to its last free stretch, and keeps its day even if it then starts after midnight.
- A shift that isn't reported is taken not to have been worked, and isn't on the board or in the Shifts table. If it once had tallies, their history stays at its address, and is linked again if it's reported again.

Tallies:
- A tally is from 0 to 1,000,000, and 0 is a report. It counts however late it was saved.
- The limit of 500 saves goes by the depot's day. Withdrawing isn't limited, and nor are supervisors.
- The question about a slip gives the count, the largest recent tally and its shift. A tally is recent if its shift began before the one being reported, by no more than 168 hours. Withdrawn and struck tallies don't count, and nor do removals. A clerk's question says if it gives a stage total, or if the totals show that a colleague's tally may have been larger. There's none if the stage has no recent tally, or if the count is out of range. "Change it" and Escape leave what was typed, and nothing marks a tally that was questioned.
- A clerk's own withdrawal locks that shift's field in that tab while it's on its way, and then empties it. If they back out, or it's refused, their typing stays. A change made elsewhere while they're typing has to be answered with "Keep mine" or "Use theirs".
- Whichever day it shows, and even if they have no stage, a clerk's report screen begins with their own tallies that were struck less than 168 hours ago, latest strike first. Each gives the shift, the count, who struck it and why, and links to that day. One whose shift is on the screen is only shown beside that shift, however long ago it was struck.
- Reporting a shift again ends its strike's notice, even if that tally is then withdrawn. A shift is known by its start, so if new times have moved that, the notice stays for its 168 hours.

Removals:
- A removal can be for a shift of any age, and a supervisor needs no stage to record it. Its count is from 1 to 1,000,000, and its note and a cancellation's reason each have up to 200 characters. A second cancellation is refused, with the name of whoever made the first.
- A removal that exceeds the backlog is saved, and shows as a reporting gap. If later tallies close that gap, it's taken to have removed the next parcels that reached the stage.
- The Removals screen lists one month, by the shifts' days, 25 to a page. It opens on the depot's current month, and moves to the month of a removal that has just been recorded on it. The latest shift is first, and within a shift the latest recorded. The month's totals leave out cancelled removals.
- A removal is listed with its shift's name and hours as they were when it was recorded. It has its stage's current name, or if that stage has gone, the name that it had then.

The board and the Shifts table:
- A wait runs from the parcel's arrival in the building until the last whole minute. If a gap further up means that a stage's oldest parcel hasn't been reported as arriving, that stage has a backlog but no waiting time.
- While any stage has a gap, the board doesn't say where each shift's arrivals are, or which stage has the most.
- A stage's tally is missing when a reported shift has ended with none from it. The board asks for it for 24 hours.
- A shift's bar shows its removed parcels apart from its cleared ones.
- Each of the chart's curves counts what its stage has finished, plus all that was removed there or further up. A wait's line is level with its stage's curve, so once parcels have been removed, it may not start on the arrivals' curve. If two lines are too close for both labels, the longer wait keeps its label, or in a tie the earlier stage.
- A long name wraps, but is cut short in a closed drop-down, in the header or in a time label on the chart. A time label at the chart's edge moves inward from its mark.
- A row of the Shifts table shows the first status that applies of "Reporting gap", "On now", "Tally missing" and "Complete". A filter finds it by any that applies.
- The spreadsheet ends with a "<stage> removed" column for each stage after Arrivals, with 0 for none. A name that would be read as a formula is given a leading apostrophe.
