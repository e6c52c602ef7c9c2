// Words what the press sends. A reply is any number of lines of data, and then one line that begins
// with `ok` or `error`.
import ./barrel { Zone, soak_time }
import ./command { BadCommand, Verb, View }
import ./cures { Adjustment }
import ./inspection { Cup, Defect, Verdict }
import ./mold { Cavity }
import ./molding { Sample }
import ./plot
import ./press { Press, Refusal, Report }
import ./recipe { Setting, Value }
import ./study { Step }
import ./window { Window }

pub const greeting = "ok cup molding press, `help` lists the commands\n"

pub fn error(code: Str, message: Str) -> Text { "error {code}: {message}\n" }

// Ends each line of data, and closes the reply.
fn listing(lines: [Text]) -> Text { lines.map(line => "{line}\n").join("") + "ok\n" }

fn number(value: Value) -> Text { value.text().without_trailing_zeros() }

fn seconds(time: Duration) -> Text { time.float_seconds().to_fixed(1) }

fn range(setting: Setting) -> Text { "{number(setting.low)}..{number(setting.high)}" }

pub fn bad_command(problem: BadCommand) -> Text {
  match problem {
    :unknown_command => error("unknown_command", "`help` lists the commands")
    :usage(verb) => error("usage", verb.usage)
    :unknown_setting => error("unknown_setting", "`settings` lists the names")
    :bad_value(setting) =>
      error("bad_value", "{setting.name} takes {range(setting)} {setting.unit}, in steps of 0.1")
  }
}

pub fn refusal(reason: Refusal) -> Text {
  error(reason.name, match reason {
    :heaters_off => "the screw won't turn in a cold barrel, so send `heat on` first"
    :not_soaked => "the screw won't turn until the barrel has soaked, so see soak_left in `status`"
    :running => "send `stop`, and `wait` for the cycle to end"
    :studying => "`wait` for the study to end, or send `stop`"
  })
}

pub fn accepted(press: Press) -> Text {
  if press.is_in_cycle() { "ok effective=next_cycle\n" } else { "ok effective=now\n" }
}

fn progress(press: Press) -> Text {
  "phase={press.phase().name} shots={press.tally.shots} queued={press.queued}"
}

pub fn ok_with_progress(press: Press) -> Text { "ok {progress(press)}\n" }

pub fn settings(press: Press) -> Text {
  listing(Setting.all.map(setting => {
    value = press.recipe.value(setting)
    next = press.next_recipe.value(setting)
    pending = if next == value or press.is_studying() { "" } else { " next={number(next)}" }
    "setting {setting.name}={number(value)} unit={setting.unit} range={range(setting)}{pending}"
  }))
}

pub fn status(press: Press) -> Text {
  barrel = press.barrel
  heat = if barrel.is_heating { "on" } else { "off" }
  zones = Zone.all.map(zone => "{zone.name}={barrel.celsius(zone).to_fixed(1)}").join(" ")
  steel = Cavity.all.map(cavity => press.mold.temperature(cavity).to_fixed(1)).join(",")
  screw = press.screw
  listing([
    "press {progress(press)} clock={seconds(press.clock)} valve={press.monitor.diagnosis().name}",
    "barrel heat={heat} {zones} soak_left={seconds(soak_time - barrel.soaked_for)}",
    "screw revolutions={screw.revolutions.to_fixed(1)} melt={screw.melt.temperature.to_fixed(1)}",
    "mold steel={steel}",
  ])
}

fn summary(report: Report) -> Text {
  fields = [
    "cycle={seconds(report.cycle_time)}",
    "cushion={report.shot.molding.cushion().to_fixed(2)}",
    "valve={report.diagnosis.name}",
    "cups={report.shot.cups.map(cup => cup.verdict.name()).join(",")}",
  ]

  "shot {report.number} {fields.join(" ")}"
}

// A line of data for each shot whose number is above `seen`, or a count of those that are no longer
// kept. It doesn't close the reply.
pub fn shots_after(press: Press, seen: Int) -> Text {
  skipped = press.tally.shots - press.reports.size - seen
  var lines = if skipped > 0 { "skipped shots={skipped}\n" } else { "" }
  for report in press.reports {
    if report.number > seen { lines.add("{summary(report)}\n") }
  }

  lines
}

pub fn counts(press: Press) -> Text {
  tally = press.tally
  var lines = Cavity.all.map(cavity => {
    "cavity {cavity.number()} {by_verdict(verdict => tally.counts(cavity).of(verdict))}"
  })

  totals = by_verdict(verdict => tally.total(verdict))
  lines.push("total shots={tally.shots} {totals}")
  listing(lines)
}

fn by_verdict(count: fn(Verdict) -> Int) -> Text {
  rejects = Defect.all.map(defect => "{defect.name}={count(:reject(defect))}")
  "good={count(:good)} {rejects.join(" ")}"
}

pub fn history(press: Press) -> Text { listing(press.reports.map(report => summary(report))) }

pub fn study(press: Press) -> Text {
  latest = press.study else return error("no_study", "`help` shows how to start one")
  var lines: List<Text> = ["study setting={latest.plan.setting.name} state={latest.state.name}"]
  for step in latest.steps {
    if step.tally.shots > 0 { lines.push(step_line(step)) }
  }

  lines.push(window_line(window.find(latest)))
  listing(lines)
}

fn step_line(step: Step) -> Text {
  fields = [
    "value={number(step.value)}",
    "shots={step.tally.shots}",
    by_verdict(verdict => step.tally.total(verdict)),
    "good_per_hour={step.good_per_hour()}",
    "valve={step.diagnosis.name}",
  ]

  "step {fields.join(" ")}"
}

fn window_line(found: Window?) -> Text {
  Window { low, high, below, above } = found else return "window none"
  sides = "below={below?.name else "untried"} above={above?.name else "untried"}"
  "window low={number(low)} high={number(high)} {sides}"
}

pub fn show(press: Press, view: View, shot_number: Int?) -> Text {
  report = press.report(shot_number)
    else return error("no_such_shot", "`history` lists the shots that are kept")
  curve = report.shot.molding.curve
  var lines: List<Text> = [summary(report)]
  lines.append(match view {
    :cups => details(report)
    :curve => curve.map(sample => sample_line(sample))
    :plot => plot.draw(curve)
  })

  listing(lines)
}

fn details(report: Report) -> List<Text> {
  shot = report.shot
  values = Setting.all.map(setting => "{setting.name}={number(shot.recipe.value(setting))}")
  readings = [
    "fill_time={shot.molding.fill_time.float_seconds().to_fixed(2)}",
    "peak_pressure={shot.molding.peak_pressure.to_fixed(0)}",
    "melt_temp={shot.melt.temperature.to_fixed(1)}",
    "weight={shot.molding.weight().to_fixed(2)}",
  ]

  lines: List<Text> = ["recipe {values.join(" ")}", "readings {readings.join(" ")}"]
  lines + shot.cups.map(cup => cup_line(cup))
}

fn cup_line(cup: Cup) -> Text {
  part = cup.part
  var fields: List<Text> = [
    "verdict={cup.verdict.name()}",
    "filled={(part.filled * 100.0).floor()}%",
    "weight={part.weight().to_fixed(2)}",
    "peak_pressure={part.peak_pressure.to_fixed(0)}",
    "eject_temp={part.temperature.to_fixed(1)}",
  ]

  others = cup.defects.filter(defect => cup.verdict != :reject(defect))
  if not others.is_empty() {
    fields.push("also={others.map(defect => defect.name).join(",")}")
  }

  "cup {part.cavity.number()} {fields.join(" ")}"
}

fn sample_line(sample: Sample) -> Text {
  fields = [
    "time={sample.time.float_seconds().to_fixed(2)}",
    "screw={sample.position.to_fixed(2)}",
    "nozzle={sample.nozzle.to_fixed(0)}",
    "cavities={sample.cavities.map(pressure => pressure.to_fixed(0)).join(",")}",
  ]

  "sample {fields.join(" ")}"
}

fn advice(cure: Adjustment) -> Text {
  "{cure.direction.name}={cure.setting.name} risk={cure.risk().name}"
}

pub fn defects() -> Text {
  var lines = List<Text>()
  for defect in Defect.all {
    usual = advice(cures.usual_cure(defect))
    lines.push("defect {defect.name.pad_end(9)} {usual.pad_end(34)} {defect.meaning}")
    for cure in cures.other_cures(defect) { lines.push("cure {defect.name} {advice(cure)}") }
  }

  listing(lines)
}

pub fn help() -> Text {
  listing(Verb.all.map(verb => "command {verb.usage.pad_end(21)} {verb.purpose}"))
}
