# Flood Board

A forecast of nine meters at a distant river gauge means little to a village. This web app restates it in terms of the village's own landmarks, from what volunteers saw there in earlier floods. A warning *marks* each landmark as likely flooded, possibly flooded, unknown or previously dry.

- **Volunteers** list landmarks, and report which were wet or dry at a time, or at a gauge reading if they know it. Each report narrows the range in which a landmark floods. They're emailed each new or worse warning, and acknowledge it.
- **Forecasters** preview and post a peak height. Their desk shows which villages have acknowledged it and which are still to ring, and they note each call there. They also log what the gauge read, which gives a height to the reports that were made by time.
- **Anyone** can read a village's warning with no account. They can try other heights on a chart, copy the warning as a message, print it, or list a gauge's readings.
- **Coordinators** set up the gauges, the villages and the water's travel time to each, approve volunteers and give roles.

Each version of a village's warning is called a *revision*. SPEC.md is the owner's brief, and NOTES.md has the rules.

## From an empty board to a warning

You need Stet, and Node 22.15 or later. Run this in the project's folder. It saves its data in data/, and prints the mail that it would send.

    ADMIN_EMAIL=you@example.com ADMIN_PASSWORD=try-the-flood-board stet run --watch

A coordinator can do everyone's job but acknowledging, so that one account is enough.

1. Open http://127.0.0.1:8081 and press **Volunteer sign-in**. Sign in as `you@example.com`, with the password `try-the-flood-board`.
2. Press **Places**, and then **Add a gauge**. Give it the name `Bridge`, the river `Tana` and a top of `12` meters, and save it.
3. Press **Add a village**, name it `Ozi`, and save it.
4. Press **Ozi**, and then **Landmarks**. With **Add a landmark**, add `Market road`, `School steps` and `Well`.
5. Press **Report**, and then **By gauge reading**. Type `8` as the reading, mark Market road as wet and School steps as dry, and press **Save the reports**.
6. Press **Board**, and then **Forecast desk**. Type `8` as the peak height, and press **Post** and then **Post it**.
7. Press **Ozi** to read its warning. **Copy as a message** gives these lines, and then the time of the forecast:

       FLOOD WARNING for Ozi
       The river is forecast to reach 8.00 m at Bridge.

       Likely flooded: Market road
       Unknown, so take care: Well
       Previously dry: School steps

## What's proved, and what's only tested

These two commands check everything below, and take about a quarter of an hour.

    stet prove --thorough
    stet test --thorough --scripts

A proof begins with what the page sends, and ends with the server's reply. So the forms, the screens and the words of a mail are only tested. The proofs also take the word of Stet's store and sign-in, and say nothing of a request that crashes.

### The three promises

All three promises in SPEC.md are proved.

1. **A higher forecast never gives a milder warning on the same evidence.** No landmark gets a milder mark from a higher forecast, or from one more report of water.
2. **A landmark with missing or conflicting reports is never shown as dry.** With no reports it's unknown. Reports conflict if it was dry with the river at least as high as when it was wet, or if it was both wet and dry in the same minute.
3. **A revision that adds an affected landmark needs a fresh acknowledgment, which an old screen can't give.** Earlier acknowledgments stop counting, and a new one is refused unless it names the latest revision. That the page names the revision that it showed is only tested.

### What else is proved

- **Marks.** Each mark is just the one that rule 2 in NOTES.md gives, whatever the reports, the readings and the travel time are. Withdrawn reports and readings don't count.
- **Warnings.** Each village's saved warning has the latest forecast for its own gauge, and marks just the landmarks on its board. With no forecast in force, there's no warning. A village's screen and its mail are given that height, and those landmarks with their names and marks. A tile on the board names just the likely flooded ones. It has just the kinds of mark that its warning has, and the desk's preview has every kind that posting would give.
- **Acknowledgments.** A revision asks for a fresh one exactly when rule 4 in NOTES.md says so. One is saved only for the latest revision, in the name of the village's volunteer who gives it, and such a one is always accepted during a warning. It counts only while they volunteer there, and until a fresh one is needed or the all clear is given. A present volunteer's for the latest revision always counts.
- **Forecasts.** A forecast is saved with the height, advice and time that were sent, and changes no other gauge's. A forecast or an all clear is refused if another has been posted for that gauge since its author looked. Otherwise a forecaster's forecast with no time of peak is always accepted.
- **Reports and readings.** Each wet or dry in a round is saved with the minute, or the reading and day, that was sent, and no other report is. A reading is saved with the height and the minute that were sent, and only if that minute has begun and the height is on the gauge's scale. Withdrawing one of either leaves the others as they were. A gauge's latest reading is the one with the latest time that hasn't been withdrawn.
- **Phone calls.** A call is accepted exactly when a forecaster or a coordinator notes it during a warning, for one of that village's volunteers who has a number. "Told them" also has to name the latest revision. The call keeps its outcome, and the number, the time and the revision as they are then, and changes no warning or acknowledgment. The desk has a village as told by phone or still to ring just as rule 5 in NOTES.md says, and "No answer" never makes anyone count as told.
- **The record.** Forecasts, revisions, acknowledgments and calls are never changed or removed, and the name that's kept for an earlier revision never changes. A report or a reading can only be withdrawn, and stays on record.
- **Places.** A village is added with the travel time that was sent, or else 0, and never changes its gauge. During a warning, no place under it is renamed, removed or taken off the board, and no directions or travel time change. No gauge, village or landmark is given a name with a line break.
- **Who may change what.** Only coordinators set up gauges and villages, approve volunteers, and rename or move a landmark that has a standing report. Only they and a village's volunteers change its landmarks and reports, and only they or its author withdraw a report. Only forecasters and coordinators post forecasts, log and withdraw readings, and note calls, each in their own name. Only its owner changes a phone number.
- **Who may see what.** In a village's warning, history and reports, the places for people's names and notes are empty for all but its volunteers, forecasters and coordinators. Anyone else finds only their own offer in its list of volunteers. On the board those places are empty for everyone. Only forecasters and coordinators get them in the list of readings, or can open the desk. A saved phone number is read only through one check, which passes its owner, forecasters and coordinators.

### What's checked as it runs

- A start checks the warnings that another release saved. Each has to match its forecast and reports, and to have asked afresh where a landmark got worse, or the server doesn't start. It doesn't check the reasons of height, advice and time, which the first releases didn't have.
- The one exception is a landmark that was previously dry and is now possibly flooded. The start revises that warning, which needs a fresh acknowledgment, and is proved to leave every warning right. The proofs about what's shown rest on that. That it's done before anyone is served, and mails each volunteer once, is only tested.
- Every change is checked so that only a coordinator sets someone else's name.

### What's only tested

- **Whole floods** are compared with a plain model in src/model.tests. It checks that an acknowledgment stands through a revision that's no worse, and that a reading which changes no mark makes no revision. It also checks what a volunteer is told has got worse, the board's counts, the history, the heights in a list of reports, and the desk's waiting reports and latest calls.
- **The page** is tested by scenes, which cover the chart, the words beside a landmark, the counts of each mark and the example above. They also check that the board and the desk list every village with its own acknowledgments, and that only the Acknowledge button saves one. test/phone_numbers.py checks in Chromium that a phone number reads as it was saved.
- **The report form** is compared with a plain model in src/report_form.tests, for what an unsaved round keeps and the time that it's saved for. Scenes check that a round is refused for a future time, or if a landmark has been renamed or moved since the page says it was marked.
- **Messages and mail** are tested for who is emailed and when, and for the advice, the times and the latest reading that they give. So is the rule that nothing typed can begin a line of one, though the helper that removes line breaks is proved to leave none.
- **Access** is tested further, to show that the other requests let through the people who may make them, and that disabling an account ends its volunteering. Tests also show that each screen gives the check on phone numbers its real reader, and that outsiders can't learn names, notes or numbers in a roundabout way.
- **Names** that differ only in case, spacing or invisible characters are tested to count as the same.
- **Trouble** is simulated, with races, crashes, restarts, lost connections and a failing mail relay. Each race is tried in only about ten orders, and `stet test --for 1m` tries thousands.
- **Data and unsaved rounds from earlier releases** are tested to open, with the samples in src/samples/.
- **Size** is tested in test/large_basin.py, with 60 villages, 45,000 reports, 2,200 calls, 300 revisions and 200 people following the board. The board takes about 10 ms. With a second basin whose reports are all by time, and a year of hourly readings, it takes about 80 ms, and a forecast or a reading about 140 ms.

## Known limits

**What a warning can miss**
- Nothing can show that a report is true, or that the next flood will be like the last.
- The river can dip or crest between two readings unseen. A dip can leave a place previously dry at a height that it wasn't seen at, and a crest makes it count as wet too low. So log readings often while the river is changing.
- A reading above the forecast is pointed out, but the marks still go by the forecast, and nobody is mailed, asked or rung again.
- Between floods, one volunteer can take a landmark off the board, which leaves it out of the next warning. Nothing records who did.
- A slip in a travel time can't be mended until the all clear.

**Passing a warning on**
- There are no text messages or push notices. If the mail relay is down, only the server's log says so.
- A mail gives its times in UTC, and a copied message gives them in its copier's own zone, which it doesn't name.
- One name can seem to be both flooded and dry. A name with a comma reads as two, and names may look alike, as with a Cyrillic letter or a blank Braille cell.
- A volunteer's print names the volunteers who have acknowledged. A long print has pages of landmarks with no heading or village.
- A village that's added during a warning has "Landmarks updated" in its message, even with no landmarks.

**Calls and people**
- A call is saved with the volunteer's number as it is then, even if that was changed in mid-call. If it was removed, the call can't be noted.
- Once a village is removed, no screen shows its calls or warnings, though they stay saved.
- Any coordinator can demote or disable another.

**Forms and screens**
- If a marked landmark is renamed and taken off the board before its round is saved, the round is refused, and that mark can't be cleared. The volunteer has to cancel and start again, or put the landmark back.
- A height with a decimal comma, such as 8,5, can be posted but isn't previewed.
- The day under "By gauge reading" starts as the day that the form was opened, even after midnight, or if another day was typed under "By time".
- A person's name that ends in U+202E reverses the reason after "Withdrawn by".
- On a phone, a very long name with no spaces makes the board too wide, and the hint beside the forecast's buttons is squeezed.
- A village's own screen is worked out for each reader after every save. On one core, a forecast reached 2,000 open boards in 0.3 s, but 2,000 of those screens took 0.7 s, and 3 s in a flood of 300 revisions.

## Finding your way

The server is in src/, the page is in site/src/, and what both use is in share/. Start with share/outlook.stet, which marks a landmark, and go on to src/sightings.stet, src/warning.stet, share/worsening.stet and src/revisions.stet.

src/state.stet has the saved data, src/rules.stet the rules for each change to it, and src/starting.stet the checks at a start. src/promises.stet says what each village should be told, and src/access.stet who may do what. Most other files in src/ export what the screens call. AGENTS.md says what to watch for when you change them.

The page uses Stet's look, data tables, dialogs, menus, toasts and combobox. It leaves out widgets/tabs, since a village's tabs are links to screens with addresses of their own, which can be sent to someone, and the two ways to report are forms with a draft each. Stet has no part for charts, so that one is drawn by hand.

## Putting it online
Stet's pages are experimental.

For a hosting service, run `stet release --verify --target x86_64-linux-gnu` and then `stet deploy docker`, which adds a Dockerfile and out/backup. Ship everything in out/, and give it these settings. `stet doc DEPLOY BACKUPS` has the rest.
- HOST=0.0.0.0 serves other machines, and PORT is 8080 by default. HOSTS lists the names that people call it by, separated by commas, such as notes.example.com or a router's nas.lan or nas.fritz.box. The server refuses any other, apart from an address or a local name such as localhost.
- STET_BEHIND_PROXY=https says that a proxy in front of it handles TLS. With no proxy, as on a local network, set it to `none`. Passwords and cookies then travel unencrypted.
- DATA is the folder that it saves in, which has to be on a disk that lasts. After the first start, set DATA_THERE=1, so that it won't start empty if that disk is missing. Back it up with `out/backup --from FOLDER --to NEW_FOLDER`, and never with cp. Do that before upgrading from a release that had no readings or no calls, since going back to one takes a backup. So can going back to one that called more landmarks previously dry.
- ADMIN_EMAIL and ADMIN_PASSWORD add a coordinator. Use an address that's yours, since its mail can reset the password. If no coordinator can sign in, a new address adds another.
- SMTP is the mail relay's HOST:PORT, and SMTP_LOGIN is user:password@HOST if it needs a login. MAIL_FROM is the sender's address, and SITE_URL is where a mail's links lead. Without these, nobody can join or be invited, and no warning is emailed.
