# Reviews

## 2027-01-09, at e246834
Four small bugs, all on the page. Three break NOTES.md's rule that no screen is wider than the window. I found no lost data, wrong backlog, leak or panic.

This looks where the review below didn't, and starts from the same depot. The code hasn't changed since, so that review's bugs and questions still stand.

### What I tried
- **The built server in Chromium,** with real keys and clicks: dates and months typed a key at a time, Enter pressed twice or held at the question, Back after signing out, and eight screens at 18 widths from 320 to 1,280 pixels.
- **Setup:** two supervisors editing the shifts at once, a reload or a first tally in mid-edit, half-filled rows, and whether Chromium knows the time zones on offer (592 of the 598 tried).
- **Accounts:** invitations that were repeated, expired, withdrawn, disabled or used twice; a supervisor acting on an invited admin; a new password; and a demotion with a private screen open.
- **Dialogs overtaken by events:** a strike or a withdrawal whose tally changes meanwhile, a clerk moved while typing, and a strike, a removal or a cancellation sent in an outage.
- **An upgrade** from the first release (390d4be) after a kill, with an old tab still open. The figures and a strike's notice were right, and the tab's report was saved. A second server on the same data was refused.
- **Not tried:** backups, since this copy of Stet lacks the tool that `stet deploy docker` needs.

### Bugs
I saw each in Chromium, against the built server.
1. **Setup runs off the side of a large phone or a small tablet, with the usual stages and shifts.**
   - Input: open Setup in a window 412 pixels wide. Every width that I tried from 408 to 804 does it, and 402 and 808 don't.
   - Right answer: it fits the window, as it does at 390.
   - What it did: Stages and Shifts stayed side by side, and the page was 514 pixels wide. Each shift's end time was cut off before its AM or PM, and its Remove button was out of sight until I scrolled sideways. At 600 the page was 696 wide.
2. **A time zone that's typed in full isn't saved at the first press, and the reason given is false.**
   - Input: in Setup, replace the time zone with Europe/Oslo, typed in full. Wait a few seconds, and press Save shifts without picking the suggestion.
   - Right answer: it's saved, as it is if you press Tab first.
   - What it did: it saved nothing, and said "This form hasn't finished loading. Please try again." A second press saved it.
3. **A supervisor's long name pushes Sign out off every screen.**
   - Input: invite "María de los Ángeles Fernández Rodríguez" as a supervisor with a stage, and sign in as her, 1,024 pixels wide. That's 40 characters of the 100 allowed, and a name of 31 fitted.
   - Right answer: the header fits the window.
   - What it did: the page was 1,062 pixels wide, with most of Sign out beyond its edge. A name of 63 characters made it 1,207.
4. **The chart's last time label makes the board wider than a phone.**
   - Input: rename Early to "Morning shift", and give the depot's tallies a few minutes after 06:00. Open the board 390 pixels wide.
   - Right answer: the label fits the window, as "Early 06:00" does.
   - What it did: "Morning shift 06:00" ran off the edge, and the page was 407 pixels wide. With "Early import customs" it was 429.

### For the owner to decide
No rule forbids these, but they could hurt a user. I saw each happen.
1. **The filter "Tally missing" hides a shift whose missing tally caused a gap.** Ann withdraws Late's 400. Late and Night each show "No tally", but that filter gives "No results", since a shift has one status and "Reporting gap" comes first. That's just when a supervisor would use it.
2. **A forgotten tally stays in the backlog after the board stops mentioning it.** Di never reports Night. From 06:00 on 2 March the reminder is gone, and Release shows 130 waiting with no warning. Nor does the board mention Monday's Late and Night, which nobody reported.
3. **A clerk can rewrite an old tally, and nobody is told.** After 100 days, Ann replaces Late's 400 with 4,000. The board goes from 850 waiting to 4,450, and only that shift's history says why.
4. **A slip in a removal isn't questioned, and can hide the oldest parcels.** Sue records 500 for 50 at Declaration in Early. No gap opens. Declaration falls from 520 to 20, and Release's wait from about 12 h to about 2 h.
5. **The strike dialog can promise what isn't so.** It says that the clerk "can report again". If that was the only tally of a shift over 14 days old, they can't until a supervisor has reported it. A clerk who withdraws such a tally to retype it isn't warned either.
6. **Inviting someone again wipes their stage and role.** Eve's invitation as a supervisor at Declaration expires, and the admin sends another with just her name and address. She's now a clerk with no stage, and the only message is "The invitation is on its way."
7. **A disabled admin's invitations still work.** Al invites a second address as an admin, and is then disabled. The link still makes an admin. Team lists the invitation, but not who sent it.
8. **Searching the time zones for "GMT+8" offers only one that's eight hours behind.** That's how Etc/GMT+8 is defined, but Setup shows no offset or local time. At 17:00 in Singapore, clerks are told that Sunday's Night is on now.
9. **Two clerks with one name can't be told apart when striking.** A shift's screen lists "ann 50" and "ann 600", with no address. Nobody can change a name once its invitation is accepted.

## 2027-01-09, at 66951ff
Two small bugs, both on the page. I found no lost data, wrong backlog, leak or panic.

The cases below start from TICKET.md's depot, on Monday 1 March 2027 at 09:00. Ann, at Arrivals, has reported 400 for Late, 200 for Night and 600 for today's Early. Sue is a supervisor.

### What I tried
- **The question about a slip,** in scenes: two at once, and a reload, a change of screen, a sign-out, an outage, a strike or a disabled account while it's checked or open. Each saved the count once, or saved nothing and didn't pretend otherwise.
- **Odd input:** counts with separators, in four languages; blank, look-alike and formula-like stage names; inviting a taken address; the calendar's first and last days; absurd page numbers; and six time zones.
- **Removals:** lost replies, a changed day, long notes, and one at each stage, with the backlogs and the shifts being handled worked out by hand.
- **The built server:** a stranger, a clerk making supervisors' calls, 16 reports at once from four clerks, and a removal repeated before and after a kill. With five years of arrivals, at up to 1,000,000 a shift, the backlog was exact after a kill and the board took 30 ms.

### Bugs
1. **A clerk's own withdrawal is taken for someone else's change, and their next report is refused.**
   - Input: in one tab, Ann types 6000 for Early, presses Replace and chooses Change it. She withdraws that tally, then types 610 and presses Report. Any unsaved typing before the withdrawal does the same, even just emptying the field.
   - Right answer: 610 is saved, as it is if she hadn't touched the field. Nobody else changed anything, and her screen already showed the tally gone when she typed 610.
   - What it did: it saved nothing, and said "This changed while you were editing", with "Keep mine" and "Use theirs". Pressing Report again was refused too. It took Keep mine and then Report to save it.
2. **On a phone, the chart's scale loses its first digit once the running totals reach ten million.**
   - Input: each clerk also reports 1,000,000 for Early and Late on 16 to 21 February. Open the board 390 pixels wide. Totals never reset, so 10,000 parcels a day reaches ten million in under three years.
   - Right answer: the scale reads 12,000,000 to 12,001,200.
   - What it did: the labels start 4 pixels outside the window, so they read as 2,000,000 to 2,001,200. The cards and the readout are right, and seven digits fit.

### For the owner to decide
These follow the rules in README.md and NOTES.md, but could hurt a user. I saw each happen.
1. **A clerk who has moved can put a struck tally back at the wrong stage.** Sue moves Ann to Document checks, and strikes her 600 at Arrivals with "Should be 650". The notice names no stage, and is beside an empty field for Document checks. Ann reports 650 there, with no question. Document checks goes to −1,050 and Declaration to 1,170. Should the notice name its stage?
2. **A newcomer to a shared stage isn't asked about the ticket's own slip.** Five clerks each report 400 for Late at Arrivals. A sixth types 6,000 for Early, and it's saved with no question, since the total was 2,000. The ticket would ask from 1,201. The other way round, a clerk whose only tally is 10 is asked about 100, though Ann's is 400. This is the open question in NOTES.md.
3. **One saved slip turns the question off for a week.** Ann reports 6,000 for 28 February's Early, which has no earlier tally to compare with. Then 6,000 for today's Early isn't questioned either, and 11,600 are waiting at Document checks.
4. **Changing the shifts can count work twice.** Sue replaces the shifts with Day, 07:00–15:00. Ann is offered "Day 14:00–15:00" beside her reported Early. If she reports the same 600, the backlog goes from 200 to 800 with no warning.
5. **Changing the shifts can leave hours with no shift.** Sue sets Early to 06:00–18:00 and Night to 18:00–06:00. At 16:00 Ann has no shift on now, and nothing covers 14:00 to 18:00.
6. **A supervisor's slip in the year isn't questioned.** Sue, assigned to Arrivals, reports 600 for 1 March 2026. Declaration's wait becomes "about 364 d 21 h", for "Sun Mar 1 · Early", with no year shown.
7. **A clerk who is moved during a shift that they've reported can't report the rest of it.** Ann, moved to Document checks, has no field for Early, so what she finishes there has to go in someone else's tally or another shift's.
8. **A colleague's tally is plain from the total at a small stage.** A second clerk at Arrivals sees "Stage total 600", which is Ann's tally.

### What README.md calls proved
I read each sentence against its claims. Four could be read as saying more than is proved, and are corrected there. The code is right today in each case.
- The privacy proof also holds fixed how many tallies make up a total, and each clerk's count of saves. A query that gave those away would still pass.
- Nothing claims that the report screen has the day that was asked for.
- The spreadsheet's figures are proved, but not which column each is written in.
- A stage is only said to be handling a shift if its oldest parcel has been reported as arriving.
