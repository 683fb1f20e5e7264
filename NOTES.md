# Notes

## Open questions for the owner
There are none.

## Rules that must always hold
Who may see and do what:

| | Sees | Does |
|-|-|-|
| A visitor | The sign-in form | Nothing. People are invited |
| A clerk | The board, each shift's totals, and their own tallies | Reports, replaces and withdraws their own tallies, at their assigned stage |
| A supervisor | That, and everyone's tallies with their history | Names the stages, sets the shifts, invites and assigns clerks, and strikes a wrong tally. Reports like a clerk, if assigned |
| An admin | What a supervisor sees | What a supervisor does, and gives roles |

Reporting:
1. I can report only for the stage that I'm assigned to, and only in my own name.
2. I have at most one tally for a shift. Reporting again replaces it, and never adds to it or moves it to another stage.
3. Nobody reports for a shift that hasn't begun, and a clerk never gives the first tally to one whose day is more than 14 days before the depot's today.
4. Only I can change my tally. A supervisor can strike it, with a reason.
5. Every change to a tally is on record. That record says only what happened, and is never altered.
6. Another clerk isn't shown my tally or a strike on it, though they may work the tally out from my stage's total.

Setting up:

7. Only a supervisor changes the stages, the shifts, or who works where.
8. The stages keep their order for as long as any tally exists.
9. A shift that has a tally keeps its name and its hours, and no two shifts on offer overlap.

The figures:

10. A stage's total for a shift is the sum of its clerks' tallies.
11. A backlog is exactly the total in minus the total out.
12. A negative backlog is flagged as a reporting gap, and is given no waiting time.
13. Parcels are taken to go through in order. So a stage that has finished n parcels is handling the arrivals of the shift that brought parcel n + 1.

## Other rules that a user would notice
- There are 1 to 8 stages after Arrivals, with different names, and 1 to 6 shifts in a day. A tally is from 0 to 1,000,000.
- While any tally exists, stages can be renamed, but not added, removed or moved.
- Arrivals is a post of its own, ahead of the first stage, and clerks are assigned to it as to any stage.
- There's no opening balance. Parcels that are already in the building are counted in the first shift's tallies, and their wait runs from that shift.
- Clerks see the stage totals at once, even where that gives away a colleague's tally.
- A clerk can report or replace a tally 500 times in one of the depot's days. Withdrawing isn't limited, and nor are supervisors. A restart of the server begins the count again.
- A stage can't be removed while someone is assigned to it.
- A shift belongs to the day on which it starts, in the depot's time zone.
- While a shift has any tally, it stays open to clerks however old it is, so that an old gap can be closed. If it's more than 14 days old and has none, even because the last was withdrawn or struck, their screen has no field for it, and says that a supervisor has to report it first. Supervisors and admins have no such limit, and a tally counts however late it was saved.
- New shift times apply at once, to every shift that has no tally. One that would overlap a reported shift is shortened to its last free stretch, and keeps its day even if it then starts after midnight.
- A reported shift holds back a planned one of that day that has its name only if they also share some hours as they read on the clock, whatever the time zone was. Hours that only touch share nothing. Otherwise both are offered, under the same name. README.md gives this rule's limit.
- If a change of time zone dates a reported shift after today, it's on today's report screen.
- A clerk who is moved during a shift that they've already reported can't report it again at the new stage.
- A clerk who has moved can't correct a tally at their old stage. A supervisor can move them back, or strike it.
- A tally of 0 is a report. A stage is called unreported when a shift has ended with tallies from other stages and none from it. A shift with no tallies at all is taken not to have been worked.
- A wait runs from the parcel's arrival in the building until now. The estimate assumes that a shift's parcels arrived evenly through it.
- Waits are measured to the last whole minute.
- If a gap further up means that a stage's oldest parcel hasn't been reported as arriving, that stage has a backlog but no waiting time.
- While any stage has a gap, the board doesn't say where each shift's arrivals are, or which stage has the most.
- The board keeps every shift whose arrivals haven't been cleared, however many there are.
- The board asks for a missing tally for 24 hours after its shift ends.
- A shift whose tallies have all been removed leaves the board and the Shifts table. Its history stays at its address, and is linked again if it's reported again.
- Whichever day it shows, and even if they have no stage, a clerk's report screen begins with their own tallies that were struck less than 168 hours ago and that they haven't reported again, latest strike first. Each gives the shift, the count, who struck it and why, and links to that day. One whose shift is on the screen is only shown beside that shift, however long ago it was struck.
- Reporting a shift again ends its strike's notice, even if that tally is then withdrawn. A shift is known by its start, so if new times have moved that, the notice stays for its 168 hours.
- A disabled person's tallies still count.
- A stage's name wraps, so that no screen is wider than the window. Only a table may scroll sideways, within its own frame. A drop-down can't wrap, so while it's closed it cuts short a name that doesn't fit.
