// Plays generated floods against the real server, and compares what each village is told with a
// slow, plain model. The model shares no code with the app, so that one slip can't change both.
// Like a reader, it knows the landmarks in a warning by their names.
import calls { Seen }
import time
import server/scenarios { Checkpoint, TestClient, anonymous, checkpoint, wait }
import ../share/heights { Meters }
import ../share/outlook { Condition, Outlook }
import ../share/reading { Reading }
import ./account { joined }
import ./acknowledgments
import ./board
import ./desk
import ./forecasts { Forecast }
import ./history
import ./landmarks
import ./main { play }
import ./people { id_of }
import ./phone_calls { Outcome }
import ./readings
import ./reports
import ./team { Place }
import ./valley {
  add_gauge, add_landmark, last_week, new_valley, redirect, rename, report, report_for, set_phone,
  set_travel_time, status_of,
}
import ./villages
import ./warnings

// There are few heights and names, so that ties and conflicts are common.
type Level = Int where 1 <= it <= 5
type Pick = Int where 0 <= it <= 11
type Hour = Int where 0 <= it <= 11
type Lag = Int where 0 <= it <= 3
type Name = road | steps | well | clinic
type Person = ann | bo

table Advice  | typed: Str     | meant: Str {
  blank       | " "            | ""
  move        | "Move goats"   | "Move goats"
  padded_move | " Move goats " | "Move goats"
  leave       | "Leave now"    | "Leave now"
}

// Ozi and Bare go by one gauge, and Wenje by another.
type Site = ozi | bare | wenje

type Action =
  | forecast(Level)
  | full_forecast(level: Level, advice: Advice, day: Level?)
  | all_clear
  | add_landmark(Name)
  | rename(Pick, Name)
  | volunteer_renames(Person, Pick, Name)
  | volunteer_redirects(Person, Pick, Name)
  | take_off_or_put_back(Pick)
  | report(landmark: Pick, is_wet: Bool, level: Level)
  | withdraw(Pick)
  | by_time(Timed)
  | approve_or_remove(Person)
  | open_screen(Person)
  | acknowledge_that_screen(Person)
  | read_and_acknowledge(Person)
  | by_phone(Phoned)

type Phoned =
  | ring(Person, Outcome)
  | ring_from_that_screen(Person, Outcome)
  | set_number(Person, Level?)

type Timed =
  | report(landmark: Pick, is_wet: Bool, hour: Hour)
  | log(hour: Hour, level: Level)
  | withdraw_reading(Pick)
  | set_travel_time(Lag)

type Steps = List<(Site, Action)> where it.size <= 40

// Each landmark's name and outlook, in the order of the names.
type Marks = List<(Text, Outlook)>

data Spot { id: Text, name: Text, directions: Text = "", is_off: Bool = false }
type When = level(Int) | hour(Int)
data Heard { landmark: Int, is_wet: Bool, when: When, id: Text }
data Read { hour: Int, level: Int }
data Issued { level: Int, advice: Advice = :blank, day: Int? = none }
data Screen { revision: Int, marks: Marks, issued: Issued, is_old: Bool = false }
data Rung { person: Person, outcome: Outcome, number: Text }

data Village {
  id: Text,
  gauge: Text,
  landmarks: List<Spot> = [],
  heard: List<Heard> = [],
  lag: Int = 0,
  read: List<Read> = [],  // Its gauge's readings that haven't been withdrawn.
  revised_by_readings: Int = 0,
  issued: Issued? = none,
  volunteers: Set<Person> = Set(),
  screens: Map<Person, Screen> = Map(),
  acknowledged: Map<Person, Marks> = Map(),  // What each read, until a fresh one is needed.
  last_read: Map<Person, Screen> = Map(),    // What each last acknowledged in this flood.
  first_warnings: List<Marks> = [],          // How each flood began.
  rung: List<Rung> = [],
  rung_in_flood: Map<Person, Outcome> = Map(),  // The latest call to each.
  told: Map<Person, Screen> = Map(),  // What that call told them, until a fresh word is needed.
}

data Model {
  admin: TestClient,
  people: List<TestClient>,
  villages: List<Village>,
  numbers: Map<Person, Text> = Map(),
  mails_due: List<(Person, Text)> = [],  // Who should be mailed in this step, and about where.
}

// ## The rules

// The levels that were read before and after it. This is empty while it's waiting.
fn Village.levels_around(self, heard: Heard) -> List<Int> {
  hour = match heard.when {
    :level(typed) => return [typed]
    :hour(seen) => seen - @lag
  }

  before = @read.filter(it => it.hour <= hour).max_by(it => it.hour) else return []
  after = @read.filter(it => it.hour >= hour).min_by(it => it.hour) else return []
  if after.hour - before.hour > 6 { [] } else { [before.level, after.level] }
}

// This is none while it's waiting.
fn Village.level_of(self, heard: Heard) -> Int? {
  if heard.is_wet { @levels_around(heard).max() } else { @levels_around(heard).min() }
}

fn Village.outlook(self, landmark: Int, level: Int) -> Outlook {
  its = @heard.filter(it => it.landmark == landmark)
  wet = its.filter(it => it.is_wet).filter_map(it => @level_of(it))
  dry = its.filter(it => not it.is_wet).filter_map(it => @level_of(it))
  if wet.any(w => w <= level) { return :likely_flooded }
  if its.any(it => it.is_wet and @level_of(it) is none) { return :possibly_flooded }
  if its.any(it => it.is_wet and @levels_around(it).any(read => read <= level)) {
    return :possibly_flooded
  }

  if its.any(a => a.when is :hour(_) and its.any(b => b.when == a.when and b.is_wet != a.is_wet)) {
    return :possibly_flooded
  }

  if dry.any(d => d >= level) and wet.all(w => dry.all(d => d < w)) { return :previously_dry }
  if wet.is_empty() { :unknown } else { :possibly_flooded }
}

fn Village.marks(self) -> Marks {
  level = @issued?.level else return []
  var marks: Marks = []
  for i, spot in @landmarks {
    if not spot.is_off { marks.push((spot.name, @outlook(i, level))) }
  }

  by_name(marks)
}

fn by_name(marks: Marks) -> Marks { marks.sorted_by(it => copy it.0) }

table severity(outlook: Outlook) -> Int {
  :previously_dry   => 0
  :unknown          => 1
  :possibly_flooded => 2
  :likely_flooded   => 3
}

fn worse_names(now: Marks, than: Marks) -> List<Text> {
  now
    .filter(((name, outlook)) => {
      severity(outlook) > severity(than.first_where(it => it.0 == name)?.1 else :previously_dry)
    })
    .map(it => copy it.0)
}

fn is_worse(now: Marks, than: Marks) -> Bool { not worse_names(now, than).is_empty() }

fn Issued.ways_worse_than(self, other: Issued) -> List<Text> {
  var ways = List<Text>()
  if @level > other.level { ways.push("from {other.level}.00 to {@level}.00") }
  if @advice.meant != "" and @advice.meant != other.advice.meant { ways.push("advice") }
  if (@day else 99) < (other.day else 99) { ways.push("time") }
  ways
}

fn Village.word_counts(self, person: Person) -> Bool {
  @volunteers.has(person) and @acknowledged.has(person)
}

fn Village.progress(self) -> desk.Progress {
  if @issued is none { return :no_warning }
  if Person.all.any(person => @word_counts(person)) { return :acknowledged }
  if @volunteers.any(person => @told.has(person)) { :told } else { :to_ring }
}

// `person` is none for the coordinator.
fn Village.is_outsider(self, person: Person?) -> Bool {
  person is some(member) and not @volunteers.has(member)
}

fn Village.is_fixed_for(self, person: Person?, landmark: Int) -> Bool {
  @issued is not none or (person is not none and @heard.any(it => it.landmark == landmark))
}

// ## Taking a step, on the server and in the model

fn Model.take_step(edit self, site: Site, action: Action) {
  (before, since) = (copy @villages, checkpoint())
  @act(Int(site), action)
  for i, was in before {
    edit village = @villages[i]
    if village.marks() != was.marks() {
      village.age_screens()
      if village.read != was.read { village.revised_by_readings += 1 }
    }

    if was.issued is none and village.issued is not none {
      village.first_warnings.push(village.marks())
    }

    has_worse_forecast = was.issued is some(last)
      and village.issued is some(next)
      and not next.ways_worse_than(last).is_empty()
    if (was.issued is none) != (village.issued is none)
        or is_worse(village.marks(), was.marks())
        or has_worse_forecast {
      village.acknowledged.clear()
      village.told.clear()
      for person in village.volunteers { @mails_due.push((person, village.id)) }
    }
  }

  @compare_mails(since)
  @compare_boards()
  for village in @villages { village.compare(@admin, @people) }
  if action is :by_time(_) | :withdraw(_) { @compare_readings(copy @villages[Int(site)].gauge) }
}

fn Model.act(edit self, site: Int, action: Action) {
  match action {
    :forecast(level) => @post(copy @villages[site].gauge, Issued { level })
    :full_forecast(level, advice, day) =>
      @post(copy @villages[site].gauge, Issued { level, advice, day: day.map(it => Int(it)) })
    :all_clear => if @villages[site].issued is not none { @post(copy @villages[site].gauge, none) }
    :add_landmark(name) => @villages[site].add(@admin, name.name)
    :rename(pick, name) => @villages[site].rename(@admin, none, pick, name.name)
    :volunteer_renames(person, pick, name) =>
      @villages[site].rename(@people[Int(person)], person, pick, name.name)
    :volunteer_redirects(person, pick, name) =>
      @villages[site].redirect(@people[Int(person)], person, pick, name.name)
    :take_off_or_put_back(pick) => @villages[site].take_off_or_put_back(@admin, pick)
    :report(pick, is_wet, level) => @villages[site].report(@admin, pick, is_wet, :level(level))
    :withdraw(pick) => @villages[site].withdraw(@admin, pick)
    :by_time(:report(pick, is_wet, hour)) =>
      @villages[site].report(@admin, pick, is_wet, :hour(hour))
    :by_time(:log(hour, level)) => @log(site, Read { hour, level })
    :by_time(:withdraw_reading(pick)) => @withdraw_reading(site, pick)
    :by_time(:set_travel_time(lag)) => @villages[site].set_lag(@admin, lag)
    :approve_or_remove(person) => @approve_or_remove(site, person)
    :open_screen(person) => @villages[site].open_screen(person, @people[Int(person)])
    :acknowledge_that_screen(person) => @villages[site].acknowledge(person, @people[Int(person)])
    :read_and_acknowledge(person) => {
      @act(site, :open_screen(person))
      @act(site, :acknowledge_that_screen(person))
    }
    :by_phone(:ring(person, outcome)) => {
      @act(site, :open_screen(person))
      @ring(site, person, outcome)
    }
    :by_phone(:ring_from_that_screen(person, outcome)) => @ring(site, person, outcome)
    :by_phone(:set_number(person, digit)) => @set_number(person, digit)
  }
}

fn Model.post(edit self, gauge: Str, issued: Issued?) {
  seen = Seen.of(@admin.send(Server.desk.of_gauge(gauge)).bulletin?.number else 0)
  if issued is some(Issued { level, advice, day }) {
    start = time.parse("2027-03-02T00:00:00Z") else panic("that's a time")
    expected = day.map(days => start + 24h * days)
    forecast = Forecast { height: Meters.units(level * 100), expected, message: advice.typed }
    @admin.send(Server.forecasts.post(gauge, seen, forecast))
  } else {
    @admin.send(Server.forecasts.give_all_clear(gauge, seen))
  }

  for edit village in @villages {
    if village.gauge != gauge { continue }
    village.issued = issued
    if issued is none {
      village.last_read.clear()
      village.rung_in_flood.clear()
    }

    village.age_screens()
  }
}

fn at_hour(hour: Int) -> Moment { last_week("00:00") + 1h * hour }

fn Model.log(edit self, site: Int, read: Read) {
  gauge = copy @villages[site].gauge
  logged = Reading { height: Meters.units(read.level * 100), time: at_hour(read.hour) }
  is_refused = @admin.send(Server.readings.log(gauge, logged)) fails _
  expect is_refused == @villages[site].read.any(it => it.hour == read.hour)
  for edit village in @villages {
    if village.gauge == gauge and not is_refused { village.read.push(read) }
  }
}

fn Model.withdraw_reading(edit self, site: Int, pick: Pick) {
  (gauge, count) = (copy @villages[site].gauge, @villages[site].read.size)
  if count == 0 { return }
  moment = at_hour(@villages[site].read[pick % count].hour)
  number = @admin.send(Server.readings.page(gauge, none)).logged
      .first_where(it => it.time == moment)?.number
    else panic("it's listed")
  @admin.send(Server.readings.withdraw(gauge, moment, number, "A slip"))
  for edit village in @villages {
    if village.gauge == gauge { _ = village.read.remove(pick % count) }
  }
}

fn Village.set_lag(edit self, admin: TestClient, lag: Lag) {
  is_refused = set_travel_time(admin, @id, lag) fails _
  expect is_refused == (lag != @lag and @issued is not none)
  if not is_refused { @lag = lag }
}

fn Model.approve_or_remove(edit self, site: Int, person: Person) {
  edit village = @villages[site]
  place = Place { village_id: village.id, user_id: id_of(@admin, person.name), standing: :approved }
  if village.volunteers.has(person) {
    @admin.send(Server.team.remove(Seen.of(place)))
    _ = village.volunteers.swap_remove(person)
    return
  }

  @admin.send(Server.team.approve(village.id, place.user_id))
  village.volunteers.add(person)
  if village.issued is not none and not village.acknowledged.has(person) {
    @mails_due.push((person, village.id))
  }
}

fn Village.add(edit self, admin: TestClient, name: Str) {
  id = add_landmark(admin, @id, name) catch _ { "" }
  expect (id == "") == @landmarks.any(it => it.name == name)
  if id != "" { @landmarks.push(Spot { id, name }) }
}

fn Village.rename(edit self, client: TestClient, person: Person?, pick: Pick, name: Str) {
  i = pick % @landmarks.size
  is_refused = rename(client, @id, @landmarks[i].id, name) fails _
  is_taken = @landmarks.any(it => it.name == name)
  expect is_refused
    == (@is_outsider(person)
      or (@landmarks[i].name != name and (is_taken or @is_fixed_for(person, i))))
  if not is_refused { @landmarks[i].name = name }
}

fn Village.redirect(edit self, client: TestClient, person: Person, pick: Pick, directions: Str) {
  i = pick % @landmarks.size
  is_refused = redirect(client, @id, @landmarks[i].id, directions) fails _
  expect is_refused
    == (@is_outsider(person)
      or (@landmarks[i].directions != directions and @is_fixed_for(person, i)))
  if not is_refused { @landmarks[i].directions = directions }
}

fn Village.take_off_or_put_back(edit self, admin: TestClient, pick: Pick) {
  edit spot = @landmarks[pick % @landmarks.size]
  is_refused = admin.send(Server.landmarks.set_retired(@id, spot.id, not spot.is_off)) fails _
  expect is_refused == (not spot.is_off and @issued is not none)
  if not is_refused { spot.is_off = not spot.is_off }
}

fn Village.report(edit self, admin: TestClient, pick: Pick, is_wet: Bool, when: When) {
  landmark = pick % @landmarks.size
  id = copy @landmarks[landmark].id
  condition: Condition = if is_wet { :wet } else { :dry }
  match when {
    :level(level) => report(admin, @id, id, condition, Meters.units(level * 100))
    :hour(hour) => report_for(admin, @id, id, condition, at_hour(hour))
  }

  newest = admin.send(Server.reports.list(@id, id)).last() else panic("it was just saved")
  @heard.push(Heard { landmark, is_wet, when, id: newest.id })
}

fn Village.withdraw(edit self, admin: TestClient, pick: Pick) {
  if @heard.is_empty() { return }
  heard = @heard.remove(pick % @heard.size)
  admin.send(Server.reports.withdraw(@id, @landmarks[heard.landmark].id, heard.id, "A slip"))
}

fn Village.open_screen(edit self, person: Person, client: TestClient) {
  issued = @issued else return
  @screens[person] = Screen { revision: status_of(client, @id).revision, marks: @marks(), issued }
}

fn Village.age_screens(edit self) {
  for person in Person.all {
    if edit @screens.get(person) is some(screen) { screen.is_old = true }
  }
}

fn Village.acknowledge(edit self, person: Person, client: TestClient) {
  screen = @screens.get(person) else return
  is_refused = client.send(Server.acknowledgments.give(@id, Seen.of(screen.revision))) fails _
  expect is_refused == (screen.is_old or not @volunteers.has(person))
  if is_refused { return }
  @acknowledged[person] = screen.marks
  @last_read[person] = screen
}

fn Model.set_number(edit self, person: Person, digit: Level?) {
  _ = @numbers.swap_remove(person)
  if digit is some(last) { @numbers[person] = "0700 000{Int(person)}0{last}" }
  set_phone(@people[Int(person)], @numbers.get(person).map(it => copy it))
}

// The coordinator reads out the warning as it was when this person's screen was last opened.
fn Model.ring(edit self, site: Int, person: Person, outcome: Outcome) {
  user_id = id_of(@admin, person.name)
  edit village = @villages[site]
  screen = village.screens.get(person) else return
  is_refused = match outcome {
    :told => @admin.send(
      Server.phone_calls.note_told(village.id, user_id, Seen.of(screen.revision))
    ) fails _
    :no_answer => @admin.send(Server.phone_calls.note_no_answer(village.id, user_id)) fails _
  }

  can_ring = village.issued is not none and village.volunteers.has(person) and @numbers.has(person)
  expect is_refused == (not can_ring or (outcome is :told and screen.is_old))
  if is_refused { return }
  village.rung.push(Rung { person, outcome, number: @numbers.get(person) else "" })
  village.rung_in_flood[person] = outcome
  if outcome is :told {
    village.told[person] = screen
  } else {
    _ = village.told.swap_remove(person)
  }
}

// ## Comparing

fn Model.compare_mails(edit self, since: Checkpoint) {
  wait(5s)
  for person in Person.all {
    mails = since.outgoing_calls("MAIL {person.name}@example.com")
    for village in @villages {
      sent = mails.filter(mail => mail.body.contains(village.id))
      expect sent.size == @mails_due.count(it => it.0 == person and it.1 == village.id)
      expect sent.all(mail => mail.body.contains("has ended") == (village.issued is none))
      expect sent.all(mail => village.marks().all(it => mail.body.contains(it.0)))
    }
  }

  @mails_due.clear()
}

// The server can share one board among all its readers only if it's the same for each of them.
fn Model.compare_boards(self) {
  public = anonymous().send(Server.board.rivers())
  for reader in @people + [copy @admin] { expect reader.send(Server.board.rivers()) == public }

  for person in Person.all {
    awaiting = @villages.filter(it => {
      it.issued is not none and it.volunteers.has(person) and not it.acknowledged.has(person)
    })

    expect @people[Int(person)].send(Server.board.awaiting_me()).map(it => copy it.id).sorted()
      == awaiting.map(it => copy it.id).sorted()
  }
}

// Compares what each of a gauge's reports counts at, and what its desk says.
fn Model.compare_readings(self, gauge: Str) {
  at_desk = @admin.send(Server.desk.of_gauge(gauge))
  var waiting = List<Moment>()
  for village in @villages.filter(it => it.gauge == gauge) {
    expect at_desk.reading?.time == village.read.map(it => at_hour(it.hour)).max()
    for i, spot in village.landmarks {
      listed = anonymous().send(Server.reports.list(village.id, spot.id))
      levels = village.heard.filter(it => it.landmark == i).map(it => village.level_of(it))
      expect listed.filter(it => not it.is_withdrawn).map(it => it.height.map(h => h.units / 100))
        == levels
    }

    for heard in village.heard {
      if heard.when is :hour(hour) and village.level_of(heard) is none {
        waiting.push(at_hour(hour - village.lag))
      }
    }
  }

  expect at_desk.needs.flat_map(it => List.filled(it.reports, it.moment)).sorted()
    == waiting.sorted()
}

fn Village.compare(self, admin: TestClient, people: [TestClient]) {
  shown = anonymous().send(Server.warnings.current(@id))
  marks = by_name(shown.marked.map(it => (Text(it.landmark.details.name), it.outlook)))
  expect marks == @marks()
  expect shown.bulletin?.height == @issued.map(it => Meters.units(it.level * 100))
  expect (shown.status is none) == (@issued is none)
  is_acknowledged = Person.all.any(person => @word_counts(person))
  expect (shown.status is some(status) and not status.standing.is_empty()) == is_acknowledged

  // The harm would be for someone's word to stand for more than they read.
  expect @acknowledged.all((_, read) => not is_worse(marks, read))

  for person in Person.all {
    theirs = people[Int(person)].send(Server.warnings.current(@id))
    worse = @last_read.get(person).map(read => worse_names(marks, read.marks)) else []
    expect theirs.worse_since_read.sorted() == worse
    ways = theirs.worsening.map(way => match way {
      :rise(from, to) => "from {from} to {to}"
      :new_advice => "advice"
      :first_time | :earlier_time => "time"
    })

    expect ways == match (@last_read.get(person), @issued) {
      (some(read), some(issued)) => issued.ways_worse_than(read.issued)
      else => []
    }

    // Nor may it stand for a higher river than they read, for sooner water or for other advice.
    expect ways.is_empty() or not @word_counts(person)
    status = theirs.status else continue
    expect status.standing.any(it => it.is_mine) == @word_counts(person)
    expect status.awaits_me == (@volunteers.has(person) and not @acknowledged.has(person))
  }

  tiles = anonymous().send(Server.board.rivers()).flat_map(river => copy river.tiles)
  tile = tiles.first_where(it => it.id == @id) else panic("every village is on the board")
  expect tile.status == shown.status and tile.outlooks == shown.marked.map(it => it.outlook)
  expect tile.likely_flooded.sorted()
    == marks.filter(it => it.1 is :likely_flooded).map(it => copy it.0)

  at_desk = admin.send(Server.desk.of_gauge(@gauge)).villages.filter(it => it.id == @id)
  expect at_desk.map(it => it.progress) == [@progress()]
  expect at_desk[0].contacts.size == @volunteers.size
  for person in @volunteers {
    contact =
      at_desk[0].contacts.first_where(it => it.name == person.name) else panic("it's listed")
    expect contact.call?.outcome == @rung_in_flood.get(person)
    expect (contact.call is some(call) and call.outcome is :told and not call.is_outdated)
      == @told.has(person)
  }

  // The harm would be to leave a village unrung that was told less than is now forecast.
  expect @told.all((_, heard) => {
    not is_worse(marks, heard.marks)
      and @issued is some(issued)
      and issued.ways_worse_than(heard.issued).is_empty()
  })
}

fn Village.compare_history(self) {
  var firsts = List<Marks>(), before: Text? = none, by_readings = 0
  loop {
    page = anonymous().send(Server.history.page(@id, before))
    for entry in page.entries {
      if entry.event is :readings_changed(_) { by_readings += 1 }
      if entry.event is not :warned(_) { continue }
      firsts.push(by_name(entry.changes.map(it => (copy it.landmark, it.now))))
    }

    before = page.next else break
  }

  expect firsts.reversed() == @first_warnings and by_readings == @revised_by_readings
}

fn Village.compare_calls(self, admin: TestClient) {
  var listed = List<phone_calls.NotedCall>(), before: Text? = none
  loop {
    page = admin.send(Server.history.page(@id, before))
    for entry in page.entries { listed.append(entry.calls.reversed()) }
    before = page.next else break
  }

  expect listed.reversed().map(it => (copy it.volunteer, it.outcome, copy it.phone))
    == @rung.map(it => (some(Text(it.person.name)), it.outcome, some(copy it.number)))
}

// ## The tests

// Each village begins with Ann and a road, and under a warning that she has acknowledged.
fn play_floods(first: Level, steps: [(Site, Action)]) {
  play(() => {
    valley = new_valley()
    (admin, adu) = (copy valley.admin, add_gauge(valley.admin, "Adu"))
    var model = Model {
      admin,
      people: [joined("ann"), joined("bo")],
      villages: [
        Village { id: valley.ozi, gauge: valley.gauge },
        Village { id: valley.bare, gauge: valley.gauge },
        Village { id: admin.send(Server.villages.add(adu, "Wenje")), gauge: adu },
      ],
    }

    for person in Person.all { model.set_number(person, 1) }
    opening: [Action] = [
      :approve_or_remove(:ann),
      :add_landmark(:road),
      :forecast(first),
      :read_and_acknowledge(:ann),
    ]
    for action in opening {
      for site in Site.all { model.take_step(site, action) }
    }

    for (site, action) in steps { model.take_step(site, action) }
    for village in model.villages {
      village.compare_history()
      village.compare_calls(admin)
    }
  })
}

test "each village is told just what a plain model says" (first: Level, steps: Steps)
    with scenarios {
  set_time_limit(5m)
  play_floods(first, steps)
}

// Steps that are spread over three villages seldom build on each other.
type Actions = List<Action> where it.size <= 40

test "and so is one village, where everything happens" (first: Level, actions: Actions)
    with scenarios {
  set_time_limit(5m)
  play_floods(first, actions.map(action => (Site.ozi, action)))
}

// Nor do readings often come to lie around a report, among so many other steps.
type Timeds = List<Timed> where it.size <= 25

test "and so is one whose readings come and go, in a flood and between two" (
  first: Level,
  between: Timeds,
  during: Timeds,
) with scenarios {
  set_time_limit(5m)
  var actions: List<Action> = [:add_landmark(:steps), :all_clear]
  actions.append(between.map(step => Action.by_time(step)))
  actions.push(:forecast(first))
  for step in during {
    actions.extend([:read_and_acknowledge(:ann), :by_time(step)])
  }

  play_floods(first, actions.map(action => (Site.ozi, action)))
}

// Nor is a village often rung before it has acknowledged.
type Rounds = List<(Phoned, Action)> where it.size <= 20

test "and so is one that's rung between any two steps" (first: Level, rounds: Rounds)
    with scenarios {
  set_time_limit(5m)
  var actions: List<Action> = [:all_clear, :approve_or_remove(:bo), :forecast(first)]
  for (call, action) in rounds { actions.extend([:by_phone(call), action]) }
  play_floods(first, actions.map(action => (Site.ozi, action)))
}

test "two landmarks swap names between floods, and one is put back during the second"
    with scenarios {
  actions: [Action] = [
    :add_landmark(:steps),
    :report(0, true, 2),
    :report(1, false, 4),
    :read_and_acknowledge(:ann),
    :rename(1, :clinic),
    :rename(0, :steps),
    :all_clear,
    :rename(1, :clinic),
    :rename(0, :steps),
    :take_off_or_put_back(0),
    :forecast(3),
    :approve_or_remove(:bo),
    :read_and_acknowledge(:bo),
    :open_screen(:ann),
    :take_off_or_put_back(0),
    :acknowledge_that_screen(:ann),
  ]

  play_floods(3, actions.map(action => (Site.ozi, action)))
}
