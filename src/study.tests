// Compares the reply to `study` with a plain model, which works from the reports of the shots.
import ./helpers { Dials, Percent, part_way, soaked_press }
import ./inspection { Defect, Verdict }
import ./press { Press, Report }
import ./recipe { Recipe, Setting }
import ./reply

type Model {
  own: Recipe,
  setting: Setting,
  values: List<Value>,
  settle: Int,
  shots: Int,
  reports: List<Report> = [],
}

fn written(value: Value) -> Text { value.text().without_trailing_zeros() }

// The shots that were made with this value and the other settings, less those for settling.
fn Model.scored(self, value: Value) -> List<Report> {
  change = Change.of(@setting, value) else panic("the value is within the range")
  made = @reports.filter(report => report.shot.recipe == @own.changed([change]))
  copy made[min(@settle, made.size)..]
}

fn Model.cups(self, value: Value, verdict: Verdict) -> Int {
  @scored(value).sum(report => report.shot.cups.count(cup => cup.verdict == verdict))
}

fn Model.step_line(self, value: Value) -> Text? {
  scored = @scored(value)
  latest = try scored.last()
  good = @cups(value, :good)
  rejects = Defect.all.map(defect => "{defect.name}={@cups(value, :reject(defect))}").join(" ")
  rate = good * 3_600_000 / scored.sum(report => report.cycle_time.ms())
  counts = "shots={scored.size} good={good} {rejects}"
  "step value={written(value)} {counts} good_per_hour={rate} valve={latest.diagnosis.name}\n"
}

fn Model.side(self, next: Value?) -> Str {
  value = next else return "untried"
  most = Defect.all.map(defect => @cups(value, :reject(defect))).max()
  first = Defect.all.first_where(defect => most != 0 and @cups(value, :reject(defect)) == most)
  first?.name else "untried"
}

// Tries every run of values, the longest first, and then the lowest.
fn Model.window_line(self) -> Text {
  rising = @values.sorted()
  for size in reverse 1..=rising.size {
    for start in 0..=rising.size - size {
      run = rising[start..start + size]
      if not run.all(value => @cups(value, :good) == 6 * @shots) { continue }
      sides = "below={@side(rising.get(start - 1))} above={@side(rising.get(start + size))}"
      return "window low={written(run[0])} high={written(run[size - 1])} {sides}\n"
    }
  }

  "window none\n"
}

fn Model.reply(self, is_running: Bool) -> Text {
  is_complete = @reports.size == @values.size * (@settle + @shots)
  state = if is_running { "running" } else if is_complete { "done" } else { "stopped" }
  steps = @values.filter_map(value => @step_line(value)).join("")
  "study setting={@setting.name} state={state}\n{steps}{@window_line()}ok\n"
}

type Few = Int where 0 <= it <= 2
type Gaps = Int where 1 <= it <= 4

// A study of `gaps + 1` values, from one end of a setting's range to `reach` of the way across.
data Trial {
  setting: Setting,
  is_falling: Bool,
  reach: Percent,
  gaps: Gaps,
  settle: Few,
  more: Few,
}

type Event = shot | ticks(u8) | stop | set(Dials) | run | damage_valve
type Events = List<Event> where it.size <= 12

test "a study reads as its shots say, whatever happens to it" (trial: Trial, events: Events) {
  Trial { setting, is_falling, reach, gaps, settle, more } = trial
  stride = max((part_way(setting, reach) - setting.low).units / gaps, 1) * Value(0.1)
  values = List.filled_by(gaps + 1, at => {
    if is_falling { setting.high - stride * at } else { setting.low + stride * at }
  })

  from = Change.of(setting, values[0]) else panic("the value is within the range")
  to = Change.of(setting, values[gaps]) else panic("the value is within the range")
  var press = soaked_press("hold_time=3 cool_time=6")
  var model = Model { own: press.recipe, setting, values, settle, shots: more + 1 }
  press.start_study(Plan.of(from, to, stride, settle, more + 1) else panic("the plan is sound"))

  for event in events {
    if not press.is_running() { break }
    shots_before = press.tally.shots
    match event {
      :shot => while press.tally.shots == shots_before { press.advance() }
      :ticks(count) => for _ in 0..Int(count) { press.advance() }
      :stop => press.stop()
      :set(dials) => expect press.set(dials.changes()) fails :studying
      :run => expect press.run(1) fails :studying
      :damage_valve => press.damage_valve()
    }

    model.reports = press.reports
    expect reply.study(press) == model.reply(press.is_running())
  }

  while press.is_running() { press.advance() }
  model.reports = press.reports
  expect reply.study(press) == model.reply(false)
  expect press.recipe == model.own and press.next_recipe == model.own
}
