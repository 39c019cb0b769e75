# Notes

## Open questions
The brief leaves these open. Each says what the program does for now.

These five can leave a village unwarned or wrongly reassured, so settle them before a release.

- **Should a higher forecast, or new advice, ask again if no landmark changes?** Here it doesn't, as the brief ties that to landmarks. So once every landmark is flooded or unknown, a rise from 11 m to 15 m with "Evacuate now" mails nobody, and the village stays "Acknowledged at 11.00 m". The alternative is to mail, or to ask afresh, at any rise or new advice.
- **Does an acknowledgment stand once its giver has stepped down or been removed?** Here it does, until the warning gets worse or ends. So the desk can count a village as having acknowledged when it has no volunteer left, and nobody rings it. The alternative is to count only those of its present volunteers.
- **May a village or a gauge be renamed, or a village removed, during a warning?** Here a coordinator can, and nobody is told. Giving a warned village's name to another has the board say "No warning" under that name. A village with no landmarks can be removed, and its volunteers then get no all clear. The alternative is to refuse these until the all clear.
- **Do a landmark's reports still count once its name or its directions change?** Here they do. So a volunteer who renames "Mosque" to "Riverside road", or moves "Where to look" down the steps, has a place shown as dry that nobody saw dry. The form warns of that, and directions can change even during a warning. The alternative is to have a coordinator agree, or to start its reports afresh.
- **Should names that only look alike be refused?** Here "Well" can be listed twice if one has a Cyrillic letter or a blank Braille cell, and a name may have a comma, so that it reads as two in a message. It takes a volunteer or a coordinator. The alternative is to allow fewer characters, which would refuse some real names.

These are matters of meaning.

- **Which landmarks are "affected"?** Here it's every one that isn't marked previously dry, so unknown ones count. A landmark that goes from possibly to likely flooded also asks for a fresh acknowledgment.
- **Is "unknown" milder than "possibly flooded"?** The order here is previously dry, unknown, possibly flooded, likely flooded.
- **Are a landmark's reports "missing" if it has only ever been seen dry?** Here it's previously dry up to the highest of those readings, and unknown above that.
- **May a landmark be renamed during a warning?** Here it can't, even to mend a spelling, since the warning that people read and passed on goes by its name.

## Rules that must always hold

### Warnings
1. A higher forecast never gives a landmark a milder warning on the same reports.
2. A landmark is shown as previously dry only if someone saw it dry with the river at least that high, and none of its reports conflict. With no reports, it's unknown.
3. If someone saw a landmark wet with the river no higher than the forecast, it's shown as likely flooded, whatever anyone else reported.
4. A village's warning always matches the latest forecast for its gauge, and the reports as they stand.
5. A revision that adds an affected landmark, or makes one worse, needs a fresh acknowledgment. So does the first forecast after an all clear. A village shows as acknowledged only while nothing is worse than its volunteer read.
6. Only the latest revision can be acknowledged, so an old screen can't do it.
7. Forecasts, warnings and acknowledgments are never changed or removed, and an earlier warning keeps the names that its landmarks had then. A report can be withdrawn, and stays on record.
8. A village never changes its gauge, since its reports are readings of that one.
9. A landmark can't be taken off the board or renamed while its village is under a warning.

### Who may see and do what
| Who | Sees | Does |
|-|-|-|
| Anyone, with no account | Every forecast, warning, landmark and reading, and whether a warning has been acknowledged. No person's name or number | Joins |
| A member | The same | Offers to volunteer for a village, and gives their own phone number |
| A village's volunteer | Also who volunteers, reported and acknowledged there, and the notes on its reports | Lists its landmarks, reports on them, withdraws their own reports, acknowledges its warnings, and steps down |
| A forecaster | What any village's volunteers see, and their phone numbers | Posts forecasts and all clears |
| A coordinator | The same, and everyone's email address | What a forecaster does. Sets up gauges and villages, approves and removes volunteers, gives roles, lists landmarks and reports for any village, and withdraws any report |

10. Nobody makes themselves a volunteer, unless they're a coordinator.
11. Only a village's own volunteers acknowledge its warning, and nobody reports, forecasts or acknowledges in another's name.
12. A phone number is seen only by its owner, forecasters and coordinators, and only its owner changes it.

## Other rules
- Gauges and villages can be renamed. A village can be removed until it has a landmark, and a gauge can't be. No two gauges share a name, and no two villages do.
- A place's name is refused if it has a line break or another control character. Names that differ only in case, spacing or invisible characters count as the same.
- In a mailed or copied warning, the advice follows "Advice:". A line break in it, or in a name that was saved earlier, becomes a space.
- A warning that's shown, mailed, copied or printed says when its forecast was posted, and when a report or a landmark last changed it. An all clear says when it was given.
- A gauge with no villages isn't on the board.
- An offer to volunteer can't be approved once it has been withdrawn or declined. A coordinator can still add that person from the village's screen.
- Someone whose account is disabled stops being a volunteer, and has to be added again if they come back.
- A village shows up to 100 landmarks, each with its own name. One that's taken off the board keeps its name and its reports, and can be put back.
- A report is refused if its reading is above the top of the gauge's scale, or if its day hasn't begun anywhere yet. An old report counts as much as a new one.
- A round of reports that hasn't been saved is kept on the volunteer's device, for their account alone, until they save or cancel it. It stays through a sign-out, and is erased after six months.
- A forecast stands until it's revised or the all clear is given, even after the time of its peak. That time is optional, and has to be within the next 30 days.
- A forecast may be above the top of the gauge's scale. A forecast or an all clear is refused if another has been posted since its author looked.
- A village counts as having acknowledged once any of its volunteers has, and each of the others is still asked.
- A new report or landmark during a flood revises the warning, just as a new forecast does.
- Volunteers are emailed whenever a fresh acknowledgment is needed, when they're approved during a warning, and at the all clear. A mail that was held up gives the warning as it is by then, or isn't sent if it's no longer needed. Its times are in UTC.
- A mail that the relay doesn't take is tried again for some days, even if the relay says that the address is bad.
