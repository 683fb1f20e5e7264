# Reviews

## 2027-01-09, at 66951ff
Two small bugs, both on the page. I found no lost data, wrong backlog, leak or panic.

The cases below start from TICKET.md's depot, on Monday 1 March 2027 at 09:00. Ann, at Arrivals, has reported 400 for Late, 200 for Night and 600 for today's Early. Sue is a supervisor.

### What I tried
- **The question about a slip,** in scenes: two at once, and a reload, a change of screen, a sign-out, an outage, a strike or a disabled account while it's checked or open. Each saved the count once, or saved nothing and didn't pretend otherwise.
- **Odd input:** counts with separators, in four languages; blank, look-alike and formula-like stage names; inviting a taken address; the calendar's first and last days; absurd page numbers; and six time zones.
- **Removals:** lost replies, a changed day, long notes, and one at each stage, with the backlogs and the shifts being handled worked out by hand.
- **The built server:** a stranger, a clerk making supervisors' calls, 16 reports at once from four clerks, and a removal repeated before and after a kill. With five years of arrivals, at up to 1,000,000 a shift, the backlog was exact after a kill and the board took 30 ms.

### Bugs
1. **A clerk's own withdrawal is taken for someone else's change, and their next report is refused.**
   - Input: in one tab, Ann types 6000 for Early, presses Replace and chooses Change it. She withdraws that tally, then types 610 and presses Report. Any unsaved typing before the withdrawal does the same, even just emptying the field.
   - Right answer: 610 is saved, as it is if she hadn't touched the field. Nobody else changed anything, and her screen already showed the tally gone when she typed 610.
   - What it did: it saved nothing, and said "This changed while you were editing", with "Keep mine" and "Use theirs". Pressing Report again was refused too. It took Keep mine and then Report to save it.
2. **On a phone, the chart's scale loses its first digit once the running totals reach ten million.**
   - Input: each clerk also reports 1,000,000 for Early and Late on 16 to 21 February. Open the board 390 pixels wide. Totals never reset, so 10,000 parcels a day reaches ten million in under three years.
   - Right answer: the scale reads 12,000,000 to 12,001,200.
   - What it did: the labels start 4 pixels outside the window, so they read as 2,000,000 to 2,001,200. The cards and the readout are right, and seven digits fit.

### For the owner to decide
These follow the rules in README.md and NOTES.md, but could hurt a user. I saw each happen.
1. **A clerk who has moved can put a struck tally back at the wrong stage.** Sue moves Ann to Document checks, and strikes her 600 at Arrivals with "Should be 650". The notice names no stage, and is beside an empty field for Document checks. Ann reports 650 there, with no question. Document checks goes to −1,050 and Declaration to 1,170. Should the notice name its stage?
2. **A newcomer to a shared stage isn't asked about the ticket's own slip.** Five clerks each report 400 for Late at Arrivals. A sixth types 6,000 for Early, and it's saved with no question, since the total was 2,000. The ticket would ask from 1,201. The other way round, a clerk whose only tally is 10 is asked about 100, though Ann's is 400. This is the open question in NOTES.md.
3. **One saved slip turns the question off for a week.** Ann reports 6,000 for 28 February's Early, which has no earlier tally to compare with. Then 6,000 for today's Early isn't questioned either, and 11,600 are waiting at Document checks.
4. **Changing the shifts can count work twice.** Sue replaces the shifts with Day, 07:00–15:00. Ann is offered "Day 14:00–15:00" beside her reported Early. If she reports the same 600, the backlog goes from 200 to 800 with no warning.
5. **Changing the shifts can leave hours with no shift.** Sue sets Early to 06:00–18:00 and Night to 18:00–06:00. At 16:00 Ann has no shift on now, and nothing covers 14:00 to 18:00.
6. **A supervisor's slip in the year isn't questioned.** Sue, assigned to Arrivals, reports 600 for 1 March 2026. Declaration's wait becomes "about 364 d 21 h", for "Sun Mar 1 · Early", with no year shown.
7. **A clerk who is moved during a shift that they've reported can't report the rest of it.** Ann, moved to Document checks, has no field for Early, so what she finishes there has to go in someone else's tally or another shift's.
8. **A colleague's tally is plain from the total at a small stage.** A second clerk at Arrivals sees "Stage total 600", which is Ann's tally.

### What README.md calls proved
I read each sentence against its claims. Four could be read as saying more than is proved, and are corrected there. The code is right today in each case.
- The privacy proof also holds fixed how many tallies make up a total, and each clerk's count of saves. A query that gave those away would still pass.
- Nothing claims that the report screen has the day that was asked for.
- The spreadsheet's figures are proved, but not which column each is written in.
- A stage is only said to be handling a shift if its oldest parcel has been reported as arriving.
