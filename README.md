# Flood Board

A forecast of nine meters at a distant gauge means little to a village. This web app restates it in terms of the village's own landmarks.

- **Volunteers** list landmarks, and report which were wet or dry at a time, or at a gauge reading if they know it. Each report narrows the range in which a landmark floods.
- **Forecasters** post a peak height. They can preview it first, and then see which villages have acknowledged it and which are still to ring. They note each call, with the warning in front of them to read out. They also log what the gauge read, and the desk tells them which reports are waiting for readings.
- **Anyone** can read a village's warning with no account. Each landmark is likely flooded, possibly flooded, unknown or previously dry. They can try other heights on a chart, copy the warning as a message, print it, or list a gauge's readings.
- **Coordinators** set up the gauges, the villages and the water's travel time to each, and approve volunteers. Any coordinator can demote or disable another.

Volunteers are emailed when a warning needs acknowledging. There are no text messages or push notices. NOTES.md has the rules.

A report by time counts at one of the two readings around it: the lower if it was dry, and the higher if it was wet. But nobody knows the river's height between readings, so from the lower of a wet report's two upward, its landmark is never previously dry. It's possibly flooded there, and likely flooded from the higher. A landmark that's reported both wet and dry for the same minute is never previously dry at any height.

**The river can crest or dip between two readings unseen.** After an unseen dip, a place counts as dry at a height that the river was below just then, and one that was seen wet can still be previously dry below both readings. After an unseen crest, it counts as wet at a lower height than it took. So log readings often while the river is changing.

Names that only look alike are allowed, so "Well" can be listed twice if one has a Cyrillic letter or a blank Braille cell. A name may also have a comma, and then reads as two in a message.

## Starting it

    ADMIN_EMAIL=you@example.com ADMIN_PASSWORD=… stet run --watch

Open http://127.0.0.1:8081, sign in as that coordinator, and add a gauge and a village under Places. `stet run` prints the mail that it would send, and needs Node 22.15 or later.

    stet prove --thorough
    stet test --thorough --scripts

## What's proved

The proofs begin with what the page sends, and end with the server's reply. So the forms, the screens and the words of a mail are only tested. The proofs also take the word of Stet's store and sign-in, and say nothing of a request that crashes.

A *mark* is what a warning says of one landmark, such as likely flooded. A *revision* is one version of a village's warning.

For any landmark's reports (share/outlook.stet):
- A higher forecast never gives a milder mark, and nor does one more report of water.
- A landmark is previously dry exactly when someone saw it dry with the river at or above the forecast, no two reports conflict, and no wet one is waiting for readings or has a reading around it at or below the forecast. With no reports, it's unknown.
- A wet report and a dry one conflict if the dry one counts at least as high, or if both are for the same minute.
- It's likely flooded exactly when someone saw it wet with the river at or below the forecast.

For any readings and any report (src/sightings.stet, against src/promises.stet):
- A report by time has its village's travel time taken off. It goes by the gauge's last reading at or before that moment and the first at or after, leaving out those that are withdrawn. If both exist and are at most 6 hours apart, it counts at the lower if it's dry and the higher if it's wet. Otherwise it's waiting.
- So it never counts as dry above either of them, and has no height without a reading within 6 hours on each side. A report that gives its own reading counts at that.
- Whatever the readings are, a landmark that's reported wet and dry for the same minute is never previously dry. Nor is one at or above either reading around a wet report on it. Withdrawn reports and readings don't count.

For every change to the saved data (src/rules.stet, against src/promises.stet):
- Each village's saved warning has the latest forecast for its own gauge. It marks just the landmarks on its board, each as above by its own reports that haven't been withdrawn, and the readings as they stand. With no forecast in force, there's no warning.
- A new revision asks for a fresh acknowledgment exactly when it begins a warning, adds an affected landmark or makes one worse, or when its forecast is higher, has new advice, or has a first or an earlier time of peak.
- An acknowledgment is saved only for the latest revision, and only in the name of the volunteer of that village who gives it.
- Forecasts, revisions and acknowledgments are never changed or removed. A report can only be withdrawn, by its author or a coordinator.
- Only forecasters and coordinators log and withdraw readings, in their own names. A reading is never edited or replaced, and a withdrawn one stays on record.
- During a warning, no gauge, river, village or landmark under it is renamed, removed or taken off the board, and no landmark's directions or village's travel time change. The name that's kept for an earlier revision never changes.
- Only a coordinator changes the name or the directions of a landmark that has a report that isn't withdrawn.
- A gauge, village or landmark is never given a name with a line break.
- Only forecasters and coordinators post forecasts. Only a village's volunteers and the coordinators change its landmarks and reports.
- Only coordinators set up places, set travel times and approve volunteers, and a village never changes its gauge.
- Only its owner changes a phone number.
- A noted call is never changed or removed, and is in the name of the forecaster or coordinator who noted it. But no screen shows it once its village is removed.
- A call is to one of that village's volunteers, during a warning. It keeps their number, the time and the revision as they are when it's saved.

For what the server sends:
- A village's screen gets the forecast's height and just the landmarks in the saved warning, each with its name and mark. A mail is written from the same. That the advice and the time of peak go with them is only tested.
- In both, a landmark with a waiting wet report is possibly or likely flooded.
- A gauge's latest reading is the one with the latest time that hasn't been withdrawn.
- A village's tile on the board names just its likely flooded landmarks, and has just the kinds of mark that its warning has. The desk's preview has every kind of mark that posting that height would give. How many landmarks have each mark is only tested, on both.
- An acknowledgment counts only if its giver is now a volunteer of that village, no revision since has asked for a fresh one, no landmark is worse than they read, and there's been no all clear since. If a present volunteer has acknowledged the latest revision, the village is acknowledged.
- At the desk, a warned village that isn't acknowledged is told by phone exactly when the last call to one of its present volunteers was "Told them", and no fresh acknowledgment has been needed since. Otherwise it's still to ring. That the desk lists every village is only tested.
- In a village's warning, history and reports, the places for people's names and notes are empty for all but its volunteers, forecasters and coordinators. Anyone else finds only their own offer in its list of volunteers.
- On the board those places are empty for everyone, and in the list of readings for all but forecasters and coordinators.
- Only forecasters and coordinators can open the desk.
- A saved phone number, even one that's kept with a call, is read only through one check, which passes its owner, forecasters and coordinators. That each screen gives that check the real reader is only tested, and so is keeping numbers out of the public history.

For what one request does:
- An acknowledgment is refused unless it names the latest revision. A volunteer's that does is accepted during a warning, and no other is saved with it.
- A forecast is saved with the height, advice and time that were sent, and a rise asks every village on its gauge to acknowledge again.
- A forecast or an all clear is refused if another has been posted for that gauge since its author looked, and it changes no other gauge's forecast. If none has, a forecaster's forecast with no time of peak is always accepted.
- Each wet or dry in a round of reports is saved with the minute, or the reading and day, that was sent, and no other report is. Withdrawing a report or a reading leaves the others as they were.
- A reading is saved with the height and the minute that were sent, and only if that minute has begun and the height is on the gauge's scale.
- A call is accepted exactly when a forecaster or a coordinator notes it during a warning, for one of that village's volunteers who has a number. "Told them" also has to name the latest revision. The call becomes that volunteer's last, with the outcome that was chosen, and changes no warning or acknowledgment.
- "No answer" never makes anyone count as told, in any village. So it takes no village off those still to ring.
- A village is added with the travel time that was sent, or else 0.

## What's checked as it runs, and not proved

- At a start, that the warnings which another release saved ask afresh where a landmark is worse, and match their forecasts and reports, apart from landmarks that were previously dry and are now possibly flooded. If not, the server doesn't start. It doesn't check the reasons of height, advice and time, which earlier releases didn't have.
- Each start then revises any warning that's out of date. That's proved to leave them all right, and the proofs about what's shown rest on it. That it's done before anyone is served, and mails each volunteer once, is only tested.
- On every change, that only a coordinator sets someone else's name.

## What's only tested

- That an acknowledgment goes on standing through a revision that's no worse, that the history keeps a former volunteer's, what a volunteer is told has got worse, the board's counts, and the names that the history shows. src/model.tests compares these and most of the above with a plain model, over generated floods in three villages.
- That a reading which changes no mark makes no revision, that the history says when one did, the heights in a landmark's list of reports, and the desk's waiting reports. The model covers these too.
- That each screen and message gives the latest reading, says if it's above the forecast, and drops it after 24 hours. And that a round is refused for a future time.
- That the history lists every call, that the desk shows each volunteer's latest only for this flood, and that a call mails nobody. The model covers these too. Scenes check that what's read out is the copied message, and the desk's count and order.
- That reports and unsaved rounds from earlier releases still open, and so does the data that the last one saved during a warning.
- That an unsaved round keeps all that was entered on either form, and is saved for the time that was typed or the minute of its first entry. src/report_form.tests compares the form with a plain model.
- That a phone number reads as it was saved beside any name, which test/phone_numbers.py checks in Chromium.
- That the screen, the board and the desk pass on the right village's acknowledgments, that the board has every village, and which warnings it asks a volunteer to read.
- That disabling an account ends its volunteering, and that an unsaved round is refused if one of its landmarks has since been renamed or moved. That goes by what the page says was marked.
- That only the Acknowledge button saves an acknowledgment. The rule would let another of that volunteer's requests save one for the latest revision.
- That no two places have names that differ only in case, spacing or invisible characters, and that nothing typed can begin a line of a mailed or copied warning. Only the helper that removes line breaks is proved to leave none.
- That the other requests let through people who may make them, and that outsiders can't learn names, notes or numbers in a roundabout way, as from a count or a refusal.
- Who is emailed and when, the times that a message gives, and what happens in a race, a crash, a restart, a lost connection or trouble at the mail relay. The gate tries each race in only about ten orders, and `stet test --for 1m` tries thousands.
- Everything that the page shows, including the chart and the words that say that reports conflict.
- A basin of 60 villages and 45,000 reports, in test/large_basin.py, with 200 people following the board. By hand, on one core, a forecast reached 2,000 open boards in 0.3 s. A village's own screen is worked out for each reader after every save, so 2,000 of those took 0.7 s, and 3 s in a flood of 300 revisions. The script also has a basin of that size whose reports are all by time, with a year of hourly readings. There the board takes about 40 ms in place of 8, and a forecast or a reading during a flood about 80 ms. In the first basin it notes 2,200 calls and then revises the forecast 300 times.

Nothing can show that a report is true, or that the next flood will be like the last.

## Finding your way

Start with share/outlook.stet, and then src/sightings.stet, src/warning.stet, share/worsening.stet and src/revisions.stet. src/state.stet has the saved data, src/rules.stet its rules, src/promises.stet what each village should be told, and src/access.stet who may do what. Most other files in src/ export what the screens in site/src/ call.

The page uses Stet's look, data tables, dialogs, menus, toasts and combobox. It leaves out widgets/tabs, since a village's tabs are links to screens with addresses of their own, which can be sent to someone, and the two ways to report are forms with a draft each. Stet has no part for charts, so that one is drawn by hand.

## Putting it online
Stet's pages are experimental.

For a hosting service, run `stet release --verify --target x86_64-linux-gnu` and then `stet deploy docker`, which adds a Dockerfile and out/backup. Ship everything in out/, and give it these settings. `stet doc DEPLOY BACKUPS` has the rest.
- HOST=0.0.0.0 serves other machines, and PORT is 8080 by default. HOSTS lists the names that people call it by, separated by commas, such as notes.example.com or a router's nas.lan or nas.fritz.box. The server refuses any other, apart from an address or a local name such as localhost.
- STET_BEHIND_PROXY=https says that a proxy in front of it handles TLS. With no proxy, as on a local network, set it to `none`. Passwords and cookies then travel unencrypted.
- DATA is the folder that it saves in, which has to be on a disk that lasts. After the first start, set DATA_THERE=1, so that it won't start empty if that disk is missing. Back it up with `out/backup --from FOLDER --to NEW_FOLDER`, and never with cp. Do that before upgrading from a release that had no readings or no calls, since going back to one takes a backup. So can going back to one that called more landmarks previously dry.
- ADMIN_EMAIL and ADMIN_PASSWORD add a coordinator. Use an address that's yours, since its mail can reset the password. If no coordinator can sign in, a new address adds another.
- SMTP is the mail relay's HOST:PORT, and SMTP_LOGIN is user:password@HOST if it needs a login. MAIL_FROM is the sender's address, and SITE_URL is where a mail's links lead. Without these, nobody can join or be invited, and no warning is emailed.
