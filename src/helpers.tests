import ./barrel { Barrel }
import ./command
import ./plan { Plan, Scored, Settling }
import ./press { Charges, Order, Press }
import ./recipe { Change, Recipe, Setting, Value }

// Reads changes that are written as a technician would, as in "hold_time=3 cool_time=8".
pub fn changes(written: Str) -> List<Change> {
  if written.is_empty() { return [] }
  parsed = command.parse("set {written}") catch _ { panic("the test has a bad setting") }
  :set(list) = parsed else panic("that line is a set")
  list
}

// Plans a study whose ends are written as changes, as in "cool_time=4 cool_time=6".
pub fn plan_of(ends: Str, step: Value, settle: Settling, shots: Scored) -> Plan {
  [from, to] = changes(ends) else panic("the test gives two ends")
  Plan.of(from, to, step, settle, shots) else panic("the test has a bad plan")
}

pub fn recipe_with(written: Str) -> Recipe { Recipe.standard().changed(changes(written)) }

// The hottest, thinnest melt, shot at top speed with no holding. The less pressure and time that a
// fill takes, the less can leak, so a leak is slowest to show with this.
pub const runniest = "rear_temp=300 middle_temp=300 front_temp=300 screw_speed=300"
  + " back_pressure=250 inject_speed=200 hold_time=0"

pub fn soaked_barrel(recipe: Recipe) -> Barrel {
  var barrel = Barrel(recipe)
  barrel.switch_heaters(true)
  while not barrel.is_soaked() { barrel.advance() }
  barrel
}

// Lets time pass until the barrel has soaked.
pub fn soak(edit press: Press) {
  while not press.barrel.is_soaked() { press.advance() }
}

pub fn soaked_press(written: Str) -> Press {
  var press = Press()
  press.set(changes(written))
  press.switch_heaters(true)
  soak(edit press)
  press
}

// Orders more cycles, and lets time pass until the press is idle.
pub fn run_out(edit press: Press, cycles: Order) {
  press.run(cycles)
  while press.is_running() { press.advance() }
}

type Interval = Int where 1 <= it <= 50

// A habit of purging: before the first shot, and again after every `interval` shots.
pub data Purging { charges: Charges, interval: Interval }

// Lets the barrel soak, and then runs out the cycles, with no pause around a purge.
pub fn run_with_purges(edit press: Press, cycles: Order, purging: Purging?) {
  soak(edit press)
  for made in 0..cycles {
    if purging is some(habit) and made % habit.interval == 0 { press.purge(habit.charges) }
    run_out(edit press, 1)
  }
}

pub type Percent = Int where 0 <= it <= 100

// Some settings, each turned part of the way across its range. Tests generate these.
pub data Dials { turns: List<(Setting, Percent)> }

pub fn part_way(setting: Setting, percent: Percent) -> Value {
  setting.low + Value.units((setting.high - setting.low).units * percent / 100)
}

pub fn Dials.changes(self) -> List<Change> {
  @turns.map(((setting, percent)) => {
    Change.of(setting, part_way(setting, percent)) else panic("the value is within the range")
  })
}

pub fn Dials.recipe(self) -> Recipe { Recipe.standard().changed(@changes()) }
