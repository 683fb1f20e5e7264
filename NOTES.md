# Notes

## Open questions for the owner
- Sue, a supervisor, invites a clerk, and before they accept, an admin makes them an admin. The invitation stays Sue's and still works, since nobody sent it again. It goes if Sue is disabled or demoted, but not if that admin is. Should raising an invitation's role make it the admin's too?

## Rules that must always hold
Who may see and do what:

| | Sees | Does |
|-|-|-|
| A visitor | The sign-in form | Nothing. People are invited |
| A clerk | The board, each shift's totals, including how many were removed, and their own tallies | Reports, replaces and withdraws their own tallies, at their assigned stage |
| A supervisor | That, everyone's tallies with their history, and the removals | Names the stages, sets the shifts, invites and assigns clerks, strikes a wrong tally, and records and cancels removals. Reports like a clerk, if assigned |
| An admin | What a supervisor sees | What a supervisor does, and gives roles |

Reporting:
1. I can report only for the stage that I'm assigned to, and only in my own name.
2. I have at most one tally for a shift. Reporting again replaces it, and never adds to it or moves it to another stage.
3. Nobody reports for a shift that hasn't begun, and a clerk never gives the first tally to one whose day is more than 14 days before the depot's today.
4. Only I can change my tally. A supervisor can strike it, with a reason.
5. Every change to a tally is on record. That record says only what happened, and is never altered.
6. Another clerk isn't shown my tally or a strike on it, though they may work the tally out from my stage's total.

Setting up:

7. Only a supervisor changes the stages, the shifts, or who works where.
8. The stages keep their order for as long as any tally or uncancelled removal exists.
9. A shift is reported while it has a tally or an uncancelled removal. It then keeps its name and its hours, and no two shifts on offer overlap.

The figures:

10. A stage's total for a shift is the sum of its clerks' tallies.
11. A backlog is exactly the total in minus the total out. A stage's total out is what it finished plus what was removed there, and its total in is only what the stage before it finished.
12. A negative backlog is flagged as a reporting gap, and is given no waiting time.
13. Parcels are taken to leave each stage oldest first. Within a shift the removed ones go first, and they never reach a later stage. So a stage with n out is handling the arrivals of the shift that brought the next parcel after n that weren't removed further up.
14. Every parcel is counted once: the arrivals equal all the backlogs, plus all those removed, plus those that the last stage finished.
15. Unless there's a gap, the bars put exactly its backlog at each stage. No removed parcel is shown waiting.

Removals, which are parcels that left the line without finishing their stage:

16. Only a supervisor or an admin records, cancels or lists removals. A clerk is never sent a cause, a note or an author.
17. A removal is for a shift that has begun, and a stage other than Arrivals.
18. A removal is never edited or deleted, and is never lost from the list. It can be cancelled once, with a reason, and then counts for nothing.

The question about a tally that looks like a slip:

19. The question itself saves nothing, adds nothing to the history, and uses none of the day's 500 saves.
20. It never stops a count from being saved. "Save it" does just what Report or Replace does when there's no question.

Invitations:

21. No invitation can be accepted once its sender has been disabled, or has lost the right to send it. One from before senders were saved has no sender.

The page:

22. A clerk's own withdrawal never makes their next report in that tab fail. Rule 3 outranks this, if it was the last tally of a shift that's more than 14 days old.
23. At any width from 320 to 1,280 pixels, nothing runs off either side of any screen, whatever names and figures it shows. Only a table may scroll sideways, within its own frame.

## Other rules that a user would notice
- There are 1 to 8 stages after Arrivals, with different names, and 1 to 6 shifts in a day. A tally is from 0 to 1,000,000.
- While any tally or uncancelled removal exists, stages can be renamed, but not added, removed or moved.
- Arrivals is a post of its own, ahead of the first stage, and clerks are assigned to it as to any stage.
- There's no opening balance. Parcels that are already in the building are counted in the first shift's tallies, and their wait runs from that shift.
- Clerks see the stage totals at once, even where that gives away a colleague's tally.
- A clerk can report or replace a tally 500 times in one of the depot's days. Withdrawing isn't limited, and nor are supervisors. A restart of the server begins the count again.
- Report and Replace ask first if a count is at least 100, and is more than three times the largest recent tally at that stage. The question gives the count, that tally and its shift, which in a tie is the latest. "Change it" and Escape leave what was typed in its field. Supervisors and admins are asked too. A count that's out of range is refused with no question, and nothing marks a tally that was questioned.
- A clerk's own withdrawal empties that shift's field in that tab, whatever they had typed, and their next count is a first report. The field is locked while the withdrawal is on its way. If they back out, or it's refused, their typing stays. A change made elsewhere while they're typing still has to be answered with "Keep mine" or "Use theirs".
- A tally is recent if its shift began before the one being reported, by no more than 168 hours. Withdrawn and struck tallies don't count, and nor do removals. If the stage has no recent tally, there's no question.
- A supervisor's or an admin's count is compared with everyone's tallies at the stage, and a clerk's with their own. If the stage's totals show that a colleague's may have been larger, the question adds that it leaves those out. A clerk who has no recent tally there is compared with the largest recent stage total instead, and the question calls it that.
- A stage can't be removed while someone is assigned to it.
- A time zone is chosen by picking a suggestion or by typing its whole name, in any case, and with spaces or underscores. Any other words are refused.
- A shift belongs to the day on which it starts, in the depot's time zone.
- While a shift has any tally, it stays open to clerks however old it is, so that an old gap can be closed. If it's more than 14 days old and has none, even because the last was withdrawn or struck, their screen has no field for it, and says that a supervisor has to report it first. Supervisors and admins have no such limit, and a tally counts however late it was saved. A removal isn't a tally, so it doesn't open an old shift to clerks.
- New shift times apply at once, to every shift that isn't reported. One that would overlap a reported shift is shortened to its last free stretch, and keeps its day even if it then starts after midnight.
- A reported shift holds back a planned one of that day that has its name only if they also share some hours as they read on the clock, whatever the time zone was. Hours that only touch share nothing. Otherwise both are offered, under the same name. README.md gives this rule's limit.
- If a change of time zone dates a reported shift after today, it's on today's report screen.
- A clerk who is moved during a shift that they've already reported can't report it again at the new stage.
- A clerk who has moved can't correct a tally at their old stage. A supervisor can move them back, or strike it.
- A tally of 0 is a report. A stage is called unreported when a reported shift has ended with no tally from it. A shift with no tally and no uncancelled removal is taken not to have been worked.
- A wait runs from the parcel's arrival in the building until now. The estimate assumes that a shift's parcels arrived evenly through it.
- Waits are measured to the last whole minute.
- If a gap further up means that a stage's oldest parcel hasn't been reported as arriving, that stage has a backlog but no waiting time.
- While any stage has a gap, the board doesn't say where each shift's arrivals are, or which stage has the most.
- The board keeps every shift that has arrivals waiting, however many there are.
- The board asks for a missing tally for 24 hours after its shift ends.
- A shift whose last tally or uncancelled removal has gone leaves the board and the Shifts table. Its tallies' history stays at its address, and is linked again if it's reported again.
- Whichever day it shows, and even if they have no stage, a clerk's report screen begins with their own tallies that were struck less than 168 hours ago and that they haven't reported again, latest strike first. Each gives the shift, the count, who struck it and why, and links to that day. One whose shift is on the screen is only shown beside that shift, however long ago it was struck.
- Reporting a shift again ends its strike's notice, even if that tally is then withdrawn. A shift is known by its start, so if new times have moved that, the notice stays for its 168 hours.
- A disabled person's tallies still count.
- Disabling someone withdraws every invitation that they sent and that isn't accepted, even an expired one, just as "Withdraw invitation" does. Enabling them brings none back. Demoting someone withdraws those of theirs whose role, as it now stands, they could no longer give. If any go, whoever made the change is told how many.
- An invitation that's sent again belongs to whoever sent it last. Asking for a new link, or changing its role, doesn't change whose it is.
- A long name wraps. A closed drop-down can't, and nor can the name in the header or a time label on the chart, so those are cut short if they don't fit. A time label at the chart's edge moves inward from its mark.
- A removal can be for any shift on offer that has begun, however old, and a supervisor needs no stage to record it. It has a count from 1 to 1,000,000, a cause (Seized, Sent back, Abandoned or Not found), and perhaps a note of up to 200 characters. Several for one shift and stage add up.
- A removal that exceeds the backlog is saved, and shows as a reporting gap. If later tallies close that gap, it's taken to have removed the next parcels that reached the stage.
- A cancellation's reason has up to 200 characters. Cancelling a removal that's already cancelled is refused, with the name of whoever did it.
- The Removals screen lists one month, by the shifts' days, 25 to a page. It opens on the depot's current month, and moves to the month of a removal that has just been recorded on it. The latest shift is first, and within a shift the latest recorded. The month's totals leave out cancelled removals.
- A removal is listed with its shift's name and hours as they were when it was recorded. It has its stage's current name, or if that stage has gone, the name that it had when the removal was recorded.
- A shift's bar shows its removed parcels apart from its cleared ones.
- Each of the chart's curves counts what its stage has finished, plus all that was removed there or further up, so that a band's height is its stage's backlog. A wait's line is level with its stage's curve, so once parcels have been removed, it may not start on the arrivals' curve.
- If two waits' lines are too close for both labels, the longer wait keeps its label, or in a tie the earlier stage.
- A row of the Shifts table shows one status, the first that applies of "Reporting gap", "On now", "Tally missing" and "Complete". The filter "Tally missing" lists every reported shift that has ended with no tally from some stage, Arrivals included, and "On now" every one that's on, whether or not it has a gap. With several filters chosen, a shift is listed and counted once.
- The spreadsheet ends with a "<stage> removed" column for each stage after Arrivals, with 0 for none.
