# Reviews

## 2027-01-09, at d25f8c2

Three bugs, all in the volunteer's report form. I found none in the phone calls, the warnings or who may see what.

### What I tried
- **Calls, on the page:** a slip and its correction on a slow or broken connection, a session that ends in mid-call, two revisions in one call, a number that's changed or removed in mid-call, 26 villages at the desk, 46 calls over three pages of history, and the history as a former volunteer and a demoted forecaster see it.
- **The built server:** a visitor, a repeated request, 400 calls from 8 connections and then a kill and a restart, revision numbers that don't exist, times in the years 0 and 9999, and 2,000 revisions.
- **Forms:** odd heights and travel times, a forecast or an all clear that crosses someone else's, unsaved rounds that are left, switched and reopened, and joining or inviting with an address that's in use.

### Bugs
Each begins with Ann, a volunteer for Ozi, on its Report screen at 09:00. Ozi's travel time is 0, and Market road and School steps have no reports.

**1. A look at the other form stops the clock, so a landmark can be wrongly shown as previously dry.**
- **Input:** Ann enters nothing. She presses "By gauge reading", and a minute later "By time". At 12:00 she marks Market road dry, and saves. The gauge read 9.00 m at 09:00 and 6.00 m at 12:00, and 8.50 m is then forecast.
- **Right answer:** the report is for 12:00 and counts at 6.00 m, so Market road is unknown. NOTES.md says "The form's time follows the clock until the first entry", and that's what happens without the two presses.
- **What it did:** "When you saw it" stayed at 09:00, and the report was saved for then. The warning said "Previously dry" and "Seen dry up to 9.00 m", though nobody had seen it above 6.00 m. The old time is in the field, but nothing points it out. It stops in Chromium too.
- If she presses "By time" three hours later, the form also starts at 09:00. If she then closes it, she's later told "You typed this earlier, and it hasn't been saved", though she typed nothing.

**2. A time that was typed is replaced by the present one, while its marks are kept.**
- **Input:** Ann types 06:30 as the time, marks Market road dry, and presses "By gauge reading". The page is reloaded. She presses "By time", and saves. The gauge read 6.00 m at 06:30 and 9.00 m at 09:00, and 8.50 m is then forecast.
- **Right answer:** the time is still 06:30, so Market road is unknown. NOTES.md says that an unsaved round "keeps its time", and that what has been entered goes along between the forms.
- **What it did:** the mark came back with the time 09:00, and no word that it had changed. The warning said "Previously dry" and "Seen dry up to 9.00 m".

**3. A round can be refused for a mark that can't be cleared.**
- **Input:** with no warning in force, Ann marks Market road wet and School steps dry. Before she saves, a coordinator renames School steps to "Old steps" and takes it off the board, and lists a new School steps. Ann saves.
- **Right answer:** she can clear that mark and save the rest. NOTES.md says that the round is refused "until that mark is cleared or made again".
- **What it did:** it said "Clear that mark, and mark Old steps again", but the form has no row for Old steps. It was still refused after she marked and cleared the new School steps, reloaded and changed forms. So the wet report isn't saved unless she cancels and enters the whole round again, or thinks to put Old steps back on the board.

### For the owner to decide
README.md or NOTES.md allows each of these. I tried them, and each could hurt someone.
1. **The river passes the forecast, and nobody is told again.** With 9.00 m forecast and Ozi told by phone, I logged 10.00 m. Nobody was mailed, and Ozi stayed off those still to ring. The message gave the reading, but listed steps that were seen wet at 9.50 m as "Previously dry".
2. **A dip between readings makes a place look safe.** With 9.00 m read at 02:00 and 08:00, a dry report for 05:00 gives "Seen dry up to 9.00 m", however low the river was then.
3. **A volunteer can make one name read as both flooded and dry.** A landmark called "Mosque, Market road" gave "Likely flooded: Market road" and "Previously dry: Mosque, Market road" in the message to read out. So did a second Market road with a Cyrillic letter.
4. **Removing a village hides its calls.** One with no landmarks can be removed after the all clear. Its history then says "There's no such village", so no screen shows who was tried, though the ticket says that a call is never removed.
5. **A call can be on record for a number that was never rung.** Ann changed hers while Fay's dialog was open, and "No answer" was saved against the new one. When Bo removed his in mid-call, "Told them" was refused, and the call couldn't be noted.
6. **A slip in a travel time can't be mended during the flood.** A village that was added during a warning with 18 hours for 8 keeps that until the all clear, and its reports by time go by it.

### Small things
- A village that's added during a warning, with no landmarks, has "Landmarks updated" and that time in its message.
- On a phone, the hint beside the forecast form's buttons is squeezed to a word or two a line.

## 2027-01-09, a second review, at 7696b74

Three more bugs: one in the warnings, and two at the desk. I looked where the review above didn't, and didn't try its bugs again.

### What I tried
- **Evidence:** reports by time that contradict each other or a typed report, before and after their readings come.
- **Mail, through the built server and a relay:** three forecasts to 180 volunteers, of whom 18 were refused, deferred or slow. The rest had each one within 11 s.
- **Accounts:** two coordinators who demote each other at once, a demoted first coordinator and a restart, and the links of disabled and withdrawn invitations.
- **An upgrade** in mid-warning from 4875cbb, with an acknowledgment, a withdrawn report and an unsent mail. All were kept.
- **The page:** six languages' numbers, the hour that repeats when clocks go back, right-to-left and very long names, and prints of up to 100 landmarks. Also a half-typed forecast that's overtaken, a volunteer in two villages, an unsaved round of each kind at once, and random steps on six screens.

### Bugs

**1. A landmark that's reported both wet and dry for the same minute is shown as previously dry.**
- **Input:** Ozi's travel time is 0. Bridge read 8.00 m at 06:00 and 9.00 m at 12:00. Ann reports Market road dry for 09:00 that day, and Cy reports it wet for 09:00. Then 8.00 m is forecast.
- **Right answer:** it isn't shown as dry. SPEC.md says that "a landmark with missing or conflicting reports is never shown as dry", and these two conflict whatever the river's height was. The program says "Reports conflict" itself once a reading is logged for 09:00, as it did for 8.00, 8.01, 8.50 and 9.00 m.
- **What it did:** the screen and the copied message gave Market road as "Previously dry". The screen added "Seen dry at 8.00 m, and wet at 9.00 m", and no screen spoke of a conflict.
- This does follow rules 2 and 12 in NOTES.md, which compare only the heights that reports count at. So the notes and the spec disagree here.

**2. The desk shows a phone number in the wrong order if the volunteer's name is in Arabic script.**
- **Input:** a volunteer joins as أحمد, and saves the number 0722 111 999. A forecaster opens the desk in Chromium.
- **Right answer:** "0722 111 999", as it's shown beside a name such as Ann. That's what the forecaster dials.
- **What it did:** the table showed "999 111 0722". It showed +254 700 000002 as "000002 700 254+". The link and the call's dialog have the right number, and so does the page's text, so only a picture shows this.
- A person's name may also end in U+202E, which a place's name may not. Then 0733 123 456 was shown as "654 321 3370".

**3. A height with a decimal comma can be posted, but isn't previewed.**
- **Input:** Market road was seen dry at 8.00 m and wet at 8.20 m, and 8.00 m is in force. A forecaster whose browser is in French types 8,5 as the peak height.
- **Right answer:** the table previews 8.50 m, with one likely flooded landmark in Ozi, as it does for 8.5. README.md says that forecasters "can preview it first", and the form takes 8,5 as 8.50 m.
- **What it did:** there was no preview, and no word of why. The table stayed "At 8.00 m", with the road counted as previously dry. Posting then warned of 8.50 m, and the road was likely flooded. There's no preview in German either.

### For the owner to decide
README.md or NOTES.md allows each of these, or doesn't rule it out. I tried them, and each could hurt someone.
1. **A place can be "Previously dry" above the height at which it was just seen under water.** Market road had an old dry report at 8.50 m. With 6.00 m read at 06:00, Ann saw it wet at 06:05, and under a forecast of 8.50 m it was possibly flooded. Logging 9.00 m for 12:00 made it previously dry, since her report then counts at 9.00 m. This needs no unseen crest or dip, only a steady rise.
2. **One volunteer can leave a known danger out of the next warning, with no record of who did.** Cy saw Market road wet at 7.00 m, and Ann took it off the board before the flood. The warning for 9.00 m didn't mention it. She couldn't have renamed it or withdrawn his report.
3. **The desk doesn't say that nobody has been mailed.** With the relay down for three hours after a forecast, only the server's log said so.
4. **A mail and a message give the same peak at different times.** In Lima the mail said "22:00 UTC", and the copied message "5:00 PM" with no zone. The mail asks the volunteer to pass it on, and someone who misses "UTC" expects the water five hours late.
5. **A volunteer's print names the others.** Ann's had "cy acknowledged the 9.00 m warning", which a visitor may not see, on a sheet that's meant for a notice board.

### Small things
- A round that's begun by time for February 20 has today as its day once it's changed to "By gauge reading". That form's day also stays as it was if it lies open past midnight.
- With 70 likely flooded landmarks, the first printed page names none, and three later ones list them with no heading or village.
- A likely flooded landmark whose name is 60 letters with no space makes the whole board 944 px wide on a 360 px phone.
