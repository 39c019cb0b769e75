# Reviews

## 2027-01-09, at d25f8c2

Three bugs, all in the volunteer's report form. I found none in the phone calls, the warnings or who may see what.

### What I tried
- **Calls, on the page:** a slip and its correction on a slow or broken connection, a session that ends in mid-call, two revisions in one call, a number that's changed or removed in mid-call, 26 villages at the desk, 46 calls over three pages of history, and the history as a former volunteer and a demoted forecaster see it.
- **The built server:** a visitor, a repeated request, 400 calls from 8 connections and then a kill and a restart, revision numbers that don't exist, times in the years 0 and 9999, and 2,000 revisions.
- **Forms:** odd heights and travel times, a forecast or an all clear that crosses someone else's, unsaved rounds that are left, switched and reopened, and joining or inviting with an address that's in use.

### Bugs
Each begins with Ann, a volunteer for Ozi, on its Report screen at 09:00. Ozi's travel time is 0, and Market road and School steps have no reports.

**1. A look at the other form stops the clock, so a landmark can be wrongly shown as previously dry.**
- **Input:** Ann enters nothing. She presses "By gauge reading", and a minute later "By time". At 12:00 she marks Market road dry, and saves. The gauge read 9.00 m at 09:00 and 6.00 m at 12:00, and 8.50 m is then forecast.
- **Right answer:** the report is for 12:00 and counts at 6.00 m, so Market road is unknown. NOTES.md says "The form's time follows the clock until the first entry", and that's what happens without the two presses.
- **What it did:** "When you saw it" stayed at 09:00, and the report was saved for then. The warning said "Previously dry" and "Seen dry up to 9.00 m", though nobody had seen it above 6.00 m. The old time is in the field, but nothing points it out. It stops in Chromium too.
- If she presses "By time" three hours later, the form also starts at 09:00. If she then closes it, she's later told "You typed this earlier, and it hasn't been saved", though she typed nothing.

**2. A time that was typed is replaced by the present one, while its marks are kept.**
- **Input:** Ann types 06:30 as the time, marks Market road dry, and presses "By gauge reading". The page is reloaded. She presses "By time", and saves. The gauge read 6.00 m at 06:30 and 9.00 m at 09:00, and 8.50 m is then forecast.
- **Right answer:** the time is still 06:30, so Market road is unknown. NOTES.md says that an unsaved round "keeps its time", and that what has been entered goes along between the forms.
- **What it did:** the mark came back with the time 09:00, and no word that it had changed. The warning said "Previously dry" and "Seen dry up to 9.00 m".

**3. A round can be refused for a mark that can't be cleared.**
- **Input:** with no warning in force, Ann marks Market road wet and School steps dry. Before she saves, a coordinator renames School steps to "Old steps" and takes it off the board, and lists a new School steps. Ann saves.
- **Right answer:** she can clear that mark and save the rest. NOTES.md says that the round is refused "until that mark is cleared or made again".
- **What it did:** it said "Clear that mark, and mark Old steps again", but the form has no row for Old steps. It was still refused after she marked and cleared the new School steps, reloaded and changed forms. So the wet report isn't saved unless she cancels and enters the whole round again, or thinks to put Old steps back on the board.

### For the owner to decide
README.md or NOTES.md allows each of these. I tried them, and each could hurt someone.
1. **The river passes the forecast, and nobody is told again.** With 9.00 m forecast and Ozi told by phone, I logged 10.00 m. Nobody was mailed, and Ozi stayed off those still to ring. The message gave the reading, but listed steps that were seen wet at 9.50 m as "Previously dry".
2. **A dip between readings makes a place look safe.** With 9.00 m read at 02:00 and 08:00, a dry report for 05:00 gives "Seen dry up to 9.00 m", however low the river was then.
3. **A volunteer can make one name read as both flooded and dry.** A landmark called "Mosque, Market road" gave "Likely flooded: Market road" and "Previously dry: Mosque, Market road" in the message to read out. So did a second Market road with a Cyrillic letter.
4. **Removing a village hides its calls.** One with no landmarks can be removed after the all clear. Its history then says "There's no such village", so no screen shows who was tried, though the ticket says that a call is never removed.
5. **A call can be on record for a number that was never rung.** Ann changed hers while Fay's dialog was open, and "No answer" was saved against the new one. When Bo removed his in mid-call, "Told them" was refused, and the call couldn't be noted.
6. **A slip in a travel time can't be mended during the flood.** A village that was added during a warning with 18 hours for 8 keeps that until the all clear, and its reports by time go by it.

### Small things
- A village that's added during a warning, with no landmarks, has "Landmarks updated" and that time in its message.
- On a phone, the hint beside the forecast form's buttons is squeezed to a word or two a line.
