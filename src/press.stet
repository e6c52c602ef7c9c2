// The press and its rules. Nothing here waits or uses a port.
import ./barrel { Barrel, Zone, degree, room_temperature, tick }
import ./mold { Mold }
import ./plan { Plan }
import ./recipe { Change, Recipe }
import ./screw { Screw }
import ./shot { Shot }
import ./study { Study, scores_one_shot }
import ./tally { Tally, adds_one_shot }
import ./valve { Diagnosis, Monitor, Valve }

pub const shots_kept = 100

const ejection_time = 1.5s

pub type Phase = idle | soaking | starting | charging | filling | packing | cooling | ejecting
pub type Refusal = heaters_off | not_soaked | running | studying
pub type Order = Int where 1 <= it <= 1_000_000
pub type Charges = Int where 1 <= it <= 20

// A cycle that has ended.
pub data Report { number: Int, cycle_time: Duration, shot: Frozen<Shot>, diagnosis: Diagnosis }

// A shot is worked out whole once the screw is charged, and the cycle then lasts as long as it
// says.
type Stage = between_cycles | charging | molding(shot: Frozen<Shot>, since: Duration)

// Its claims are grouped by the rules in NOTES.md. Where the code asks `is_soaked`, a claim about
// the length of the soak writes `5m`, here and in the methods. A slip in `is_soaked` or `soak_time`
// then fails the proof, and can't change the claim along with the code.
pub type Press {
  pub readonly clock: Duration = 0s,
  pub readonly recipe: Recipe,       // the settings in force
  pub readonly next_recipe: Recipe,  // the technicians' own, with every change that they asked for
  pub readonly barrel: Barrel,
  pub readonly screw: Screw,
  pub readonly mold: Mold,
  pub readonly queued: Int = 0,  // cycles that have been ordered and not yet started
  pub readonly cycles_started: Int = 0,
  pub readonly tally: Tally = Tally(),
  pub readonly reports: List<Report> = [],  // the latest `shots_kept`, oldest first
  pub readonly monitor: Monitor = Monitor(),
  pub readonly study: Study? = none,  // the latest, which may have ended
  valve: Valve = Valve(),
  stage: Stage = :between_cycles,
  cycle_start: Duration = 0s,
}
  // --- The settings in force (rules 1 and 10) ---
  //
  // A cycle keeps the settings that it started with, and its shot is made with them.
  claim every method {
    if old @stage is not :between_cycles and @stage is not :between_cycles {
      @recipe == old @recipe and @cycles_started == old @cycles_started
    }
  }
  claim if @stage is :molding(shot, _) { shot.recipe == @recipe }

  // Only `set` changes the technicians' own settings. Those that are due are in force between
  // cycles, and still are when the next starts.
  claim every method except [set] { @next_recipe == old @next_recipe }
  claim if @stage is :between_cycles { @recipe == recipe_due(@next_recipe, @study) }
  claim every method {
    if old @stage is :between_cycles { @recipe == recipe_due(@next_recipe, @study) }
  }

  // The barrel is always aimed at the settings in force.
  claim every zone: Zone {
    @barrel.target(zone) * 10 == @recipe.value(zone.setting).units * degree
  }

  // The rest say what's due without asking `recipe_due`, and so would catch a slip in it. Outside a
  // study, the settings between cycles are exactly the technicians' own. In one, they have the
  // value that it has reached, and the technicians' other settings.
  claim if @stage is :between_cycles and not @is_studying() { @recipe == @next_recipe }
  claim if @study is some(study) and study.state is :running {
    study.is_recipe_of(study.steps[study.at], @recipe, @next_recipe)
  }

  // However a study ends, it leaves the settings that it found.
  claim every method {
    if not (old self).is_studying() and @is_studying() { @next_recipe == old @recipe }
  }
  claim every method {
    if (old self).is_studying() {
      @next_recipe == old @next_recipe and if not @is_studying() { @recipe == @next_recipe }
    }
  }

  // --- A study's scores (rule 9) ---
  //
  // A study scores each of its shots once, when it comes out, and nothing else changes its scores.
  claim every method except [start_study] {
    if old @study is some(before) {
      @study is some(after)
        and after.plan == before.plan
        and if before.state is :running and old @stage is :molding(shot, _) and not @is_in_cycle() {
          scores_one_shot(before, after, shot.cups)
        } else {
          after.steps == before.steps
        }
    } else {
      @study is none
    }
  }

  // It can't outlast its cycles.
  claim if @is_studying() { @is_running() }

  // --- The soak (rule 2) ---
  //
  // The screw turns only in a cycle or a purge, and never before the barrel has soaked.
  claim every method except [purge] {
    if old @stage is :between_cycles { identical(@screw.revolutions, old @screw.revolutions) }
  }
  claim every method {
    if old @barrel.soaked_for < 5m { identical(@screw.revolutions, old @screw.revolutions) }
  }

  // The barrel stays soaked throughout a cycle.
  claim if @stage is not :between_cycles { @barrel.is_soaked() }

  // Only time adds to the soak, and no faster than it passes on the press's clock.
  claim every method except [advance, pass_time] { @barrel.soaked_for <= old @barrel.soaked_for }
  claim every method { @barrel.soaked_for <= old @barrel.soaked_for + tick }
  claim every method {
    if @barrel.soaked_for > old @barrel.soaked_for { @clock == old @clock + tick }
  }

  // --- The cycles, their shots and the counts (rule 3) ---
  //
  // No more cycles start than were ordered.
  claim @queued >= 0

  // The shot is made from this press's melt, mold and valve, and is the one that gets reported.
  claim every method {
    if old @stage is not :molding(_, _) and @stage is :molding(shot, _) {
      identical((shot.melt, shot.mold, shot.leak), (@screw.melt, @mold, (old @valve).leak()))
    }
  }
  claim every method {
    if old @stage is :molding(shot, _) {
      if @stage is :between_cycles {
        @reports.last() is some(report) and identical(report.shot, shot)
      } else {
        identical(@stage, old @stage)
      }
    }
  }

  // Each cycle is counted once, when it ends, with the cups that were in the mold.
  claim @cycles_started == @tally.shots + if @stage is :between_cycles { 0 } else { 1 }
  claim every method {
    if old @stage is :molding(shot, _) and @stage is :between_cycles {
      adds_one_shot(old @tally, @tally, shot.cups)
    } else {
      @tally == old @tally
    }
  }

  // --- The valve (rule 4) ---
  //
  // A valve that nobody has damaged is never blamed, whatever the settings.
  claim every method except [damage_valve] {
    if @valve.is_damaged() { (old @valve).is_damaged() }
  }
  claim if not @valve.is_damaged() {
    @monitor.diagnosis() is :sound and if @stage is :molding(shot, _) { shot.leak == 0.0 }
  }

  // The monitor sees every shot, and only a new valve clears what it has seen.
  claim every method except [replace_valve] {
    if old @stage is :molding(shot, _) and @stage is :between_cycles {
      @monitor == (old @monitor).after_shot(shot.cushion_shortfall())
        and @reports.last()?.diagnosis == @monitor.diagnosis()
    } else {
      @monitor == old @monitor
    }
  }

pub fn Press.new() -> Press {
  claim not result.valve.is_damaged()

  recipe = Recipe.standard()
  room = F64(room_temperature / degree)
  Press {
    recipe,
    next_recipe: recipe,
    barrel: Barrel(recipe),
    screw: Screw(room),
    mold: Mold(room),
  }
}

pub fn Press.is_in_cycle(self) -> Bool { @stage is not :between_cycles }

pub fn Press.is_running(self) -> Bool { @is_in_cycle() or @queued > 0 }

pub fn Press.is_studying(self) -> Bool { @study?.state == :running }

// The settings for a cycle that starts now. A study lays its value over the technicians' settings
// and never changes them, so there's nothing to put back when it ends.
fn recipe_due(own: Recipe, latest: Study?) -> Recipe {
  if latest is some(study) and study.state is :running {
    own.changed([study.change()])
  } else {
    own
  }
}

// Puts the settings that are due in force, and aims the barrel at them. It takes the press's fields
// because it's called partway through a change, when the claims on a whole press don't yet hold.
fn put_in_force(edit recipe: Recipe, edit barrel: Barrel, own: Recipe, latest: Study?) {
  recipe = recipe_due(own, latest)
  barrel.aim(recipe)
}

pub fn Press.phase(self) -> Phase {
  match @stage {
    :between_cycles if @queued == 0 => :idle
    :between_cycles => if @barrel.is_soaked() { :starting } else { :soaking }
    :charging => :charging
    :molding(shot, since) => {
      elapsed = @clock - since
      if elapsed < shot.molding.fill_time { return :filling }
      if elapsed < shot.molding.fill_time + shot.recipe.hold_time() { return :packing }
      if elapsed < shot.time_in_mold() { :cooling } else { :ejecting }
    }
  }
}

// Returns the report on the shot with this number, or with no number, the latest.
pub fn Press.report(self, number: Int?) -> read Report? {
  @reports.last_where(report => number is none or report.number == number)
}

// Makes all of the changes now, or holds them until the cycle under way has ended.
pub fn Press.set(edit self, changes: [Change]) fails Refusal {
  claim fails == (old self).is_studying()
  claim if fails {
    identical(self, old self)
  } else {
    @next_recipe == (old @next_recipe).changed(changes)
  }

  claim if (old self).is_in_cycle() {
    identical(self, Press { ..old self, next_recipe: @next_recipe })
  }

  if @is_studying() { fail Refusal.studying }
  @next_recipe = @next_recipe.changed(changes)
  if @stage is :between_cycles {
    put_in_force(edit @recipe, edit @barrel, @next_recipe, @study)
  }
}

pub fn Press.switch_heaters(edit self, is_on: Bool) fails Refusal {
  claim fails == (not is_on and (old self).is_running())
  claim if fails { identical(self, old self) }

  if not is_on and @is_running() { fail Refusal.running }
  @barrel.switch_heaters(is_on)
}

// Adds cycles to the queue. They start once the barrel has soaked.
pub fn Press.run(edit self, cycles: Order) fails Refusal {
  claim fails == (not old @barrel.is_heating or (old self).is_studying())
  claim if fails { identical(self, old self) } else { @queued == old @queued + cycles }

  if not @barrel.is_heating { fail Refusal.heaters_off }
  if @is_studying() { fail Refusal.studying }
  @queued += cycles
}

// Queues all of the study's cycles, and puts its first value in force.
pub fn Press.start_study(edit self, plan: Plan) fails Refusal {
  claim fails == (not old @barrel.is_heating or (old self).is_running())
  claim if fails {
    identical(self, old self)
  } else {
    @study == Study(plan) and @queued == plan.cycles()
  }

  if not @barrel.is_heating { fail Refusal.heaters_off }
  if @is_running() { fail Refusal.running }
  @study = Study(plan)
  @queued = plan.cycles()
  put_in_force(edit @recipe, edit @barrel, @next_recipe, @study)
}

// Empties the queue. A cycle under way goes on to its end, so that its cups are counted, and a
// study ends with it.
pub fn Press.stop(edit self) {
  @queued = 0
  if @stage is :between_cycles and edit @study is some(study) {
    study.stop()
    put_in_force(edit @recipe, edit @barrel, @next_recipe, @study)
  }
}

// For an instructor: starts a leak, and leaves the press and its technicians to notice.
pub fn Press.damage_valve(edit self) { @valve.damage() }

pub fn Press.replace_valve(edit self) fails Refusal {
  claim fails == (old self).is_running()
  claim if fails { identical(self, old self) } else { not @valve.is_damaged() }

  if @is_running() { fail Refusal.running }
  @valve = Valve()
  @monitor = Monitor()
}

// Flushes the barrel with fresh melt, into a waste tray. It takes no time on the press's clock.
pub fn Press.purge(edit self, charges: Charges) fails Refusal {
  claim fails == ((old self).is_running() or old @barrel.soaked_for < 5m)
  claim if fails { identical(self, old self) } else { @screw.position == 0.0 }

  // It makes no cups, and changes no count, score or setting: nothing but the screw and its melt.
  claim identical(self, Press { ..old self, screw: @screw })

  if @is_running() { fail Refusal.running }
  if not @barrel.is_heating { fail Refusal.heaters_off }
  if not @barrel.is_soaked() { fail Refusal.not_soaked }
  for _ in 0..charges { @screw.purge(@recipe, @barrel) }
}

// Lets one tick pass.
pub fn Press.advance(edit self) {
  // The interlock delays nothing else: an ordered cycle starts once the barrel has soaked.
  claim if old @stage is :between_cycles {
    @is_in_cycle() == (old @queued > 0 and @barrel.soaked_for >= 5m)
  }

  claim @queued + @cycles_started == old @queued + old @cycles_started

  @pass_time()
  match @stage {
    :between_cycles => if @queued > 0 and @barrel.is_soaked() { @start_cycle() }
    :charging => @charge()
    :molding(shot, since) => if @clock - since >= shot.time_in_mold() + ejection_time { @eject() }
  }
}

fn Press.pass_time(edit self) {
  @clock += tick
  @barrel.advance()
  @screw.dwell(@barrel)
  @mold.circulate(@recipe.number(:coolant_temp), tick)
}

fn Press.start_cycle(edit self) {
  require @stage is :between_cycles, @barrel.is_soaked(), @queued > 0

  @queued -= 1
  @cycles_started += 1
  @cycle_start = @clock
  @stage = :charging
}

fn Press.charge(edit self) {
  require @stage is :charging

  @screw.turn(@recipe, @barrel)
  if not @screw.is_charged(@recipe) { return }

  shot = Shot(@recipe, @mold, @screw.melt, @valve.leak())
  @valve.endure_shot()
  @screw.discharge(shot.molding.cushion())
  @stage = :molding(Frozen.of(shot), @clock)
}

fn Press.eject(edit self) {
  :molding(shot, _) = @stage else panic("there is a shot in the mold")
  shot.warm(edit @mold)
  @tally.record(shot.cups)
  @monitor.observe(shot.cushion_shortfall())
  if @reports.size >= shots_kept { @reports.remove(0) }
  (cycle_time, diagnosis) = (@clock - @cycle_start, @monitor.diagnosis())
  @reports.push(Report { number: @tally.shots, cycle_time, shot, diagnosis })

  if edit @study is some(study) and study.state is :running {
    study.record(shot.cups, cycle_time, diagnosis)
    if @queued == 0 { study.stop() }
  }

  @stage = :between_cycles
  put_in_force(edit @recipe, edit @barrel, @next_recipe, @study)
}

// `after_set` and `after_tick` are only for the proof below. A claim can't edit a press, so they
// return the press that a call would leave.
fn Press.after_set(self, changes: [Change]) -> Press {
  var press = self
  press.set(changes) catch _ {}
  press
}

fn Press.after_tick(self) -> Press {
  var press = self
  press.advance()
  press
}

// No part of a cycle can tell that a change is waiting: not the screw, the heat or the timing. So
// a change has the same effect whether it comes before a tick of the cycle or after it.
pub proof fn held_changes_leave_the_cycle_alone(press: Press, changes: [Change]) {
  require press.is_in_cycle()

  spec changed = press.after_set(changes).after_tick()
  spec untouched = press.after_tick()
  claim if untouched.is_in_cycle() { identical(changed, untouched.after_set(changes)) }

  // Even on its last tick, when the change comes into force.
  claim identical(
    (changed.stage, changed.screw, changed.mold, changed.reports, changed.tally),
    (untouched.stage, untouched.screw, untouched.mold, untouched.reports, untouched.tally),
  )
}
