# Notes

## Open questions
None.

## Rules that must always hold

### Warnings
1. A higher forecast never gives a landmark a milder warning on the same reports. From mildest to worst, the order is previously dry, unknown, possibly flooded, likely flooded.
2. A landmark is shown as previously dry only if someone saw it dry with the river at least that high, and none of its reports conflict. A wet report and a dry one conflict if the dry one is at least as high, or if both are for the same minute, whatever the readings are. With no reports, it's unknown, and so is one that has only been seen dry at lower readings. Here and in the next rule, a report by time has the height that it counts at.
3. If someone saw a landmark wet with the river no higher than the forecast, it's shown as likely flooded, whatever anyone else reported.
4. A village's warning always matches the latest forecast for its gauge, and the reports and readings as they stand.
5. A village shows as acknowledged only if one of its present volunteers has acknowledged since the last revision that needed it. These need it, and nothing else does:
   - The first forecast, and the first after an all clear.
   - A revision that adds an affected landmark, or makes one worse. Every landmark that isn't previously dry is affected.
   - A forecast that's higher than the one it replaces, by any amount.
   - A forecast that has advice, and not the same advice as the one it replaces. Spaces at the ends don't count.
   - A forecast that has a time of peak, where the one it replaces had none, or a later one.
6. Only the latest revision can be acknowledged, so an old screen can't do it.
7. Forecasts, warnings and acknowledgments are never changed or removed, and an earlier warning keeps the names that its landmarks had then. A report or a reading is never edited. It can be withdrawn, and then stays on record and counts for nothing.
8. A village never changes its gauge, since its reports are readings of that one.
9. During a warning, no gauge, river, village or landmark under it is renamed or disappears, even to mend a spelling, no landmark's directions change, and no village's travel time does.
10. A volunteer can't make a landmark's reports stand for another place. Once it has a report that isn't withdrawn, even a waiting one, only a coordinator changes its name or its directions, and its reports still count.

### Readings and reports by time
11. A gauge has at most one reading for each minute, apart from those that are withdrawn.
12. A report by time always goes by the readings as they now stand. Take its village's travel time off its time, and find the gauge's last reading at or before that moment, and the first at or after it. If both exist and are at most 6 hours apart, a dry report counts at the lower height and a wet one at the higher, so it never counts as dry above either. Otherwise it's waiting.
13. A waiting dry report is no evidence. A landmark is never shown as dry at or above either reading around a wet report on it, or at any height while one is waiting. There it's possibly flooded wherever it isn't likely flooded. That alone is no conflict.
14. A report with a typed reading never moves. A round by time is saved for the time that its volunteer typed, or else the minute of its first entry.

### Who may see and do what
| Who | Sees | Does |
|-|-|-|
| Anyone, with no account | Every forecast, warning, landmark, report and reading, whether a warning has been acknowledged, and each call's time and outcome. No person's name or number | Joins |
| A member | The same | Offers to volunteer for a village, and gives their own phone number |
| A village's volunteer | Also who volunteers, reported, acknowledged, rang and was rung there, and the notes on its reports | Lists its landmarks, reports on them, withdraws their own reports, acknowledges its warnings, and steps down |
| A forecaster | What any village's volunteers see, their phone numbers, and who logged or withdrew a reading, and why | Posts forecasts and all clears, logs readings, withdraws any reading, and notes calls |
| A coordinator | The same, and everyone's email address | What a forecaster does. Sets up gauges, villages and travel times, approves and removes volunteers, gives roles, lists landmarks and reports for any village, and withdraws any report |

15. Nobody makes themselves a volunteer, unless they're a coordinator.
16. Only a village's own volunteers acknowledge its warning, and nobody reports, forecasts, logs a reading, notes a call or acknowledges in another's name.
17. A phone number is seen only by its owner, forecasters and coordinators, and only its owner changes it. That goes for the number that's kept with a call too. On every screen it reads as it was saved, whatever name is beside it.

### Phone calls
18. A noted call is never changed or removed, and is in the name of whoever noted it.
19. A call that got no answer never takes a village off those still to ring.
20. A village that hasn't acknowledged is told by phone only if the latest call to one of its present volunteers was "Told them", and no revision since has needed a fresh acknowledgment. Otherwise it's still to ring. An old screen can't note "Told them".
21. A call is no acknowledgment. Noting one mails nobody, makes no revision, and leaves the board as it is.

## Other rules
- While no forecast is in force for a gauge, it, its river and its villages can be renamed, and a village with no landmarks can be removed. A gauge can't be removed. No two gauges share a name, and no two villages do.
- During a warning, a village can be added, and the top of a gauge's scale and a landmark's kind can be changed.
- A place's name is refused if it has a line break or another control character. Names that differ only in case, spacing or invisible characters count as the same.
- In a mailed or copied warning, the advice follows "Advice:". A line break in it, or in a name that was saved earlier, becomes a space.
- A warning that's shown, mailed, copied or printed says when its forecast was posted, and when a report, a reading or a landmark last changed it. An all clear says when it was given.
- The board, the desk and every warning give the gauge's reading with the latest time, and that time, until it's 24 hours old. A screen goes by its device's clock for that. If the reading is above the forecast in force they say so, but warnings still go by the forecast, and nobody is mailed or asked again for it.
- Readings come in any order, with or without a forecast. One is refused if its time hasn't come, or if it's above the top of the gauge's scale. Seconds are dropped from the time of a reading or a round.
- A travel time is a whole number of hours from 0 to 72. It can be given as a village is added, even during a warning, and is 0 if it's left out. It's used only for reports by time.
- A gauge with no villages isn't on the board.
- An offer to volunteer can't be approved once it has been withdrawn or declined. A coordinator can still add that person from the village's screen.
- Someone whose account is disabled stops being a volunteer, and has to be added again if they come back.
- A village shows up to 100 landmarks, each with its own name. One that's taken off the board keeps its name and its reports, and can be put back.
- A round gives a time, which is the form's first choice and starts at now, or else a reading and a day. It's refused if its time hasn't come, if its reading is above the top of the gauge's scale, or if its day hasn't begun anywhere yet. An old report counts as much as a new one.
- A round of reports that hasn't been saved is kept on the volunteer's device, for their account alone, until they save or cancel it. It stays through a sign-out, and is erased after six months. It keeps its time, or its reading and day. One by time that's opened again in a later minute waits for "Continue here", as the other kind does on a later day.
- The form's time follows the clock until the first entry on either form. Changing forms is no entry. If every entry is taken back, and no time or day was typed, there's no unsaved round and the time follows the clock again.
- An unsaved round keeps all that was entered on either form, through changes of form and reloads. One with a reading that an earlier release left unsaved doesn't say when it began, so its time is blank under "By time".
- The form opens on the kind of round that's unsaved, if there is one.
- The desk counts the waiting reports on all of its gauge's landmarks, even those that are off the board. The moments that it lists are at the gauge, with the travel time taken off.
- A round is refused if a landmark's name or directions have changed since it was marked, until that mark is cleared or made again. A mark that was made before this rule can't be checked.
- A forecast stands until it's revised or the all clear is given, even after the time of its peak. That time is optional, and has to be within the next 30 days.
- A forecast may be above the top of the gauge's scale. A forecast or an all clear is refused if another has been posted since its author looked.
- The form for a revision starts with the advice in force, and with its time if that's still ahead. Before posting, the forecaster is told if its height, advice or time will ask every village again.
- A forecast that was saved before heights, advice and times were reasons to ask again keeps the acknowledgments that it had.
- A village counts as having acknowledged once any of its volunteers has, and each of the others is still asked.
- An acknowledgment stops counting when its giver steps down, is removed or is disabled. If they're added again it counts again, unless a fresh one has been needed since. The history keeps it throughout.
- A volunteer's prompt compares the warning with the last one that they acknowledged in this flood. It names the landmarks that are worse, gives both heights for a rise, and says if the advice is new, or the peak earlier or newly timed. If nothing is worse than that one, as after 9 m, 8 m and 8.01 m, it only asks them to read the warning. It always names the likely flooded landmarks, above its button.
- A new report or landmark during a flood revises the warning, just as a new forecast does. So does logging or withdrawing a reading, if that changes a landmark's mark, and the history then says that a reading did it.
- If an earlier release left a landmark previously dry that these rules don't, the server revises that warning as it starts, which needs a fresh acknowledgment. The history lists it as a change of landmarks or reports.
- Volunteers are emailed whenever a fresh acknowledgment is needed, when they're approved during a warning that they have yet to acknowledge, and at the all clear. A mail that was held up gives the warning as it is by then, or isn't sent if it's no longer needed. Its times are in UTC.
- A mail that the relay doesn't take is tried again for some days, even if the relay says that the address is bad.
- A call can be noted during a warning, to any of a village's volunteers who has a number, even if the village has acknowledged. It keeps the time and the number as they are when it's saved, even if that number is later changed or removed.
- A call is for one village. Someone who volunteers for two has a latest call in each.
- Whoever notes a call is shown the warning in force, worded as its copied message. If that's revised while they have it open, their next "Told them" is refused, and they're asked to read out the new one. "No answer" is still taken.
- The desk gives each volunteer's latest call until the all clear, and says so if the warning has got worse since they were told. It counts the villages that are still to ring, even those with nobody to ring, and lists those first, then the told ones, and then the rest.
- A call stops counting when its volunteer steps down, is removed or is disabled, and counts again if they're added again, as an acknowledgment does.
- The history lists each call under the revision that was in force. A village that's removed has no screens, though its calls stay saved, like its warnings.
