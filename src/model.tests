// Plays generated floods against the real server, and compares what a village is told with a slow,
// plain model. The model shares no code with the app, so that one slip can't change both.
import calls { Seen }
import server/scenarios { TestClient, anonymous }
import ../share/heights { Meters }
import ../share/outlook { Outlook }
import ./acknowledgments
import ./main { play }
import ./reports
import ./valley { Valley, add_landmark, new_valley, report, status_of }
import ./warnings

// There are few heights, so that ties and conflicts are common.
type Level = Int where 1 <= it <= 5
type Pick = Int where 0 <= it <= 11

type Step =
  | forecast(Level)
  | all_clear
  | add_landmark
  | report(landmark: Pick, is_wet: Bool, level: Level)
  | withdraw(Pick)
  | open_screen
  | acknowledge_that_screen
  | read_and_acknowledge

type Steps = List<Step> where it.size <= 40

data Heard { landmark: Int, is_wet: Bool, level: Int, id: Text }

data Model {
  landmarks: List<Text> = [],
  heard: List<Heard> = [],
  level: Int? = none,
  is_acknowledged: Bool = false,
  screen: Int? = none,  // The revision on the volunteer's screen.
  is_screen_old: Bool = false,
}

fn Model.outlook(self, landmark: Int, level: Int) -> Outlook {
  wet = @heard.filter(it => it.landmark == landmark and it.is_wet).map(it => it.level)
  dry = @heard.filter(it => it.landmark == landmark and not it.is_wet).map(it => it.level)
  if wet.any(w => w <= level) { return :likely_flooded }
  if dry.any(d => d >= level) and wet.all(w => dry.all(d => d < w)) { return :previously_dry }
  if wet.is_empty() { :unknown } else { :possibly_flooded }
}

fn Model.outlooks(self) -> List<Outlook> {
  level = @level else return []
  List.filled_by(@landmarks.size, landmark => @outlook(landmark, level))
}

table severity(outlook: Outlook) -> Int {
  :previously_dry   => 0
  :unknown          => 1
  :possibly_flooded => 2
  :likely_flooded   => 3
}

fn Model.take_step(edit self, valley: Valley, ann: TestClient, step: Step) {
  was = @outlooks()
  match step {
    :forecast(level) => {
      valley.forecast(Meters.units(level * 100))
      (@level, @is_screen_old) = (level, true)
    }
    :all_clear => if @level is not none {
      valley.all_clear()
      (@level, @is_acknowledged, @is_screen_old) = (none, false, true)
    }
    :add_landmark => @landmarks.push(add_landmark(ann, valley.ozi, "Place {@landmarks.size}"))
    :report(pick, is_wet, level) => @report(valley, ann, pick % @landmarks.size, is_wet, level)
    :withdraw(pick) => if not @heard.is_empty() {
      heard = @heard.remove(pick % @heard.size)
      ann.send(Server.reports.withdraw(valley.ozi, @landmarks[heard.landmark], heard.id, "A slip"))
    }
    :open_screen => @open_screen(valley, ann)
    :acknowledge_that_screen => @acknowledge(valley, ann)
    :read_and_acknowledge => {
      @open_screen(valley, ann)
      @acknowledge(valley, ann)
    }
  }

  now = @outlooks()
  if now != was { @is_screen_old = true }
  for i, outlook in now {
    if severity(outlook) > severity(was.get(i) else :previously_dry) { @is_acknowledged = false }
  }
}

fn Model.report(
  edit self,
  valley: Valley,
  ann: TestClient,
  landmark: Int,
  is_wet: Bool,
  level: Level,
) {
  id = copy @landmarks[landmark]
  report(ann, valley.ozi, id, if is_wet { :wet } else { :dry }, Meters.units(level * 100))
  newest = ann.send(Server.reports.list(valley.ozi, id)).last() else panic("it was just saved")
  @heard.push(Heard { landmark, is_wet, level, id: newest.id })
}

fn Model.open_screen(edit self, valley: Valley, ann: TestClient) {
  if @level is none { return }
  (@screen, @is_screen_old) = (status_of(ann, valley.ozi).revision, false)
}

fn Model.acknowledge(edit self, valley: Valley, ann: TestClient) {
  revision = @screen else return
  is_refused = ann.send(Server.acknowledgments.give(valley.ozi, Seen.of(revision))) fails _
  expect is_refused == @is_screen_old
  if not is_refused { @is_acknowledged = true }
}

fn Model.compare(self, valley: Valley) {
  shown = anonymous().send(Server.warnings.current(valley.ozi))
  in_order = shown.marked.sorted_by(it => @landmarks.find(it.landmark.id) else panic("it's ours"))
  expect in_order.map(it => it.outlook) == @outlooks()
  expect (shown.status is none) == (@level is none)
  expect (shown.status is some(status) and not status.standing.is_empty()) == @is_acknowledged
}

test "a village is told just what a plain model says" (first: Level, steps: Steps) with scenarios {
  set_time_limit(5m)
  play(() => {
    valley = new_valley()
    ann = valley.volunteer("ann", valley.ozi)
    var model = Model {}
    opening: List<Step> = [:add_landmark, :forecast(first), :read_and_acknowledge]
    for step in opening + steps {
      model.take_step(valley, ann, step)
      model.compare(valley)
    }
  })
}
