# Notes

## Open questions
None.

## Rules that must always hold

### Marks and warnings
1. A higher forecast never gives a landmark a milder mark on the same reports. From mildest to worst, the marks are previously dry, unknown, possibly flooded and likely flooded.
2. A landmark's mark goes by its reports and its gauge's readings as they now stand.
   - A report with a typed reading counts at that reading.
   - For a report by time, take off its village's travel time, and find the gauge's last reading at or before that moment and the first at or after it. If both exist and are at most 6 hours apart, a dry report counts at the lower and a wet one at the higher. Otherwise it's waiting, and a waiting dry report is no evidence.
   - A landmark is likely flooded if a wet report counts at or below the forecast, whatever anyone else reported.
   - It's previously dry exactly when a dry report counts at or above the forecast, none of its reports conflict, and no wet one is waiting or has a reading around it at or below the forecast.
   - A wet report and a dry one conflict if the dry one counts at least as high, or if both are for the same minute. Nothing else is a conflict.
   - Any other landmark is possibly flooded if it has a wet report, and unknown if it has none.
3. A village's warning always matches the latest forecast for its gauge, and those marks.
4. A village shows as acknowledged only if one of its present volunteers has acknowledged since the last revision that needed it. Only the latest revision can be acknowledged, so an old screen can't do it. These need it, and nothing else does:
   - The first forecast, and the first after an all clear.
   - A revision that adds an affected landmark, or makes one worse. Every landmark that isn't previously dry is affected.
   - A forecast that's higher than the one it replaces, by any amount.
   - A forecast that has advice, and not the same advice as the one it replaces. Spaces at the ends don't count.
   - A forecast that has a time of peak, where the one it replaces had none, or a later one.
5. A village that hasn't acknowledged is told by phone only if the latest call to one of its present volunteers was "Told them", and no revision since has needed a fresh acknowledgment. Otherwise it's still to ring, so "No answer" never takes it off that list. An old screen can't note "Told them". A call is no acknowledgment, and noting one mails nobody and makes no revision.

### The record
6. Forecasts, warnings, acknowledgments and calls are never changed or removed, and an earlier warning keeps the names that its landmarks had then. A report or a reading is never edited. It can be withdrawn, and then stays on record and counts for nothing.
7. A gauge has at most one reading for each minute, apart from those that are withdrawn.
8. A round by time is saved for the time that its volunteer typed, or else the minute of its first entry.
9. A village never changes its gauge, since its reports are readings of that one.
10. During a warning, no gauge, river, village or landmark under it is renamed or disappears, even to mend a spelling, and no landmark's directions or village's travel time change.
11. Once a landmark has a report that isn't withdrawn, even a waiting one, only a coordinator changes its name or its directions, and its reports still count. So a volunteer can't make them stand for another place.

### Who may see and do what
| Who | Sees | Does |
|-|-|-|
| Anyone, with no account | Every forecast, warning, landmark, report and reading, whether a warning has been acknowledged, and each call's time and outcome. No person's name or number | Joins |
| A member | The same | Offers to volunteer for a village, and gives their own phone number |
| A village's volunteer | Also who volunteers, reported, acknowledged, rang and was rung there, and the notes on its reports | Lists its landmarks, reports on them, withdraws their own reports, acknowledges its warnings, and steps down |
| A forecaster | What any village's volunteers see, their phone numbers, and who logged or withdrew a reading, and why | Posts forecasts and all clears, logs readings, withdraws any reading, and notes calls |
| A coordinator | The same, and everyone's email address | What a forecaster does. Sets up gauges, villages and travel times, approves and removes volunteers, gives roles, lists landmarks and reports for any village, and withdraws any report |

12. Nobody makes themselves a volunteer, unless they're a coordinator.
13. Only a village's own volunteers acknowledge its warning, and nobody reports, forecasts, logs a reading, notes a call or acknowledges in another's name.
14. A phone number is seen only by its owner, forecasters and coordinators, and only its owner changes it. That goes for the number that's kept with a call too. On every screen it reads as it was saved, whatever name is beside it.

## Other rules

### Places
- While no forecast is in force for a gauge, it, its river and its villages can be renamed, and a village with no landmarks can be removed. A gauge can't be removed, and one with no villages isn't on the board.
- During a warning, a village can be added, and the top of a gauge's scale and a landmark's kind can be changed.
- No two gauges share a name, nor two villages, nor two of a village's landmarks. Names that differ only in case, spacing or invisible characters count as the same. A name with a line break or another control character is refused.
- A travel time is a whole number of hours from 0 to 72. It can be given as a village is added, even during a warning, and is 0 if it's left out. Only reports by time use it.
- A village shows up to 100 landmarks. One that's taken off the board keeps its name and its reports, and can be put back.

### Volunteers and acknowledgments
- An offer to volunteer can't be approved once it has been withdrawn or declined. A coordinator can still add that person from the village's screen.
- Someone whose account is disabled stops being a volunteer, and has to be added again if they come back.
- A volunteer's acknowledgment, or a call to them, stops counting when they step down, are removed or are disabled. If they're added again it counts again, unless a fresh one has been needed since. The history keeps it throughout.
- A village counts as having acknowledged once any of its volunteers has, and each of the others is still asked.
- A volunteer's prompt compares the warning with the last one that they acknowledged in this flood. It names the landmarks that are worse, gives both heights for a rise, and says if the advice is new, or the peak earlier or newly timed. If nothing is worse than that one, as after 9 m, 8 m and 8.01 m, it only asks them to read the warning. It always names the likely flooded landmarks, above its button.

### Rounds of reports
- A round gives a time, which is the form's first choice, or else a reading and a day. Seconds are dropped. It's refused if its time hasn't come, if its reading is above the top of the gauge's scale, or if its day hasn't begun anywhere yet. An old report counts as much as a new one.
- A round is refused if a landmark's name or directions have changed since it was marked, until that mark is cleared or made again. A mark from a release that didn't record those isn't checked.
- The form's time follows the clock until the first entry on either form, and again if every entry is taken back and no time or day was typed. Changing forms is no entry.
- An unsaved round keeps all that was entered on either form, on the volunteer's device and for their account alone, until they save or cancel it or six months pass. It lasts through changes of form, reloads and a sign-out, and reopens on the form that it was left on. It waits for "Continue here" if it's by time and is reopened in a later minute, or is by reading and is reopened on a later day. If an earlier release didn't record when a round by reading began, its time is blank under "By time".

### Readings
- Readings come in any order, with or without a forecast. Seconds are dropped. One is refused if its time hasn't come, or if it's above the top of the gauge's scale.
- The board, the desk and every warning give the gauge's reading with the latest time, and that time, until it's 24 hours old. A screen goes by its device's clock for that. If the reading is above the forecast in force, they say so.
- The desk counts the waiting reports on all of its gauge's landmarks, even those that are off the board. The moments that it lists are at the gauge, with the travel time taken off.

### Forecasts and revisions
- A forecast stands until it's revised or the all clear is given, even after the time of its peak. That time is optional, and has to be within the next 30 days. Its height may be above the top of the gauge's scale.
- The form for a revision starts with the advice in force, and with its time if that's still ahead. Before posting, the forecaster is told if its height, advice or time will ask every village again.
- A new report or landmark during a flood revises the warning, just as a new forecast does. So does logging or withdrawing a reading, if that changes a landmark's mark, and the history then says that a reading did it. It lists a revision that's made at a start as a change of landmarks or reports.

### Messages and mail
- A warning that's shown, mailed, copied or printed says when its forecast was posted, and when a report, a reading or a landmark last changed it. An all clear says when it was given.
- In a mailed or copied warning, the advice follows "Advice:". A line break in it, or in a name that was saved earlier, becomes a space.
- Volunteers are emailed whenever a fresh acknowledgment is needed, when they're approved during a warning that they have yet to acknowledge, and at the all clear.
- A mail that the relay doesn't take is tried again for some days, even if the relay says that the address is bad. One that was held up gives the warning as it is by then, or isn't sent if it's no longer needed.

### Phone calls
- A call can be noted even if its village has acknowledged. It's for one village, so someone who volunteers for two has a latest call in each.
- Whoever notes a call is shown the warning in force, worded as its copied message. If that's revised while they have it open, their next "Told them" is refused, and they're asked to read out the new one. "No answer" is still taken.
- The desk gives each volunteer's latest call until the all clear, and says so if the warning has got worse since they were told. It counts the villages that are still to ring, even those with nobody to ring, and lists those first, then the told ones, and then the rest.
- The history lists each call under the revision that was in force. A call keeps the number that was saved with it, even if its owner later changes or removes theirs.
