// Reads a line of the protocol as a command.
import ./plan { Plan, Scored, Settling, default_settle, default_shots }
import ./press { Charges, Order }
import ./recipe { Change, Setting, Value }

pub type Command =
  | set(List<Change>)
  | settings
  | heat(is_on: Bool)
  | status
  | run(Order)
  | start_study(Plan)
  | stop
  | wait
  | purge(Charges)
  | counts
  | history
  | show_study
  | show(View, shot: Int?)  // With no number, it shows the latest shot.
  | damage_valve
  | replace_valve
  | defects
  | help
  | quit

pub type View = cups | curve | plot

pub type BadCommand = unknown_command | usage(Verb) | unknown_setting | bad_value(Setting)

const default_charges = 10
const study_usage = "study NAME FROM TO STEP [settle=N] [shots=N]"

pub table Verb | usage: Str             | purpose: Str {
  set          | "set NAME=VALUE ..."   | "change settings, all or none"
  settings     | "settings"             | "list the settings and their ranges"
  heat         | "heat on|off"          | "switch the barrel's heaters"
  status       | "status"               | "show what the press is doing, and its temperatures"
  run          | "run [1..1000000]"     | "order that many more cycles, or one"
  study        | study_usage            | "try 2 to 25 values; `study` alone shows the latest study"
  stop         | "stop"                 | "finish the cycle under way, and cancel the rest"
  wait         | "wait"                 | "show each shot as it comes out, until the press is idle"
  purge        | "purge [1..20]"        | "flush the barrel with that many charges, or 10"
  counts       | "counts"               | "count each cavity's cups by verdict"
  history      | "history"              | "list the latest shots, a line each"
  shot         | "shot [NUMBER]"        | "show a shot's settings, readings and cups"
  curve        | "curve [NUMBER]"       | "list a shot's highest pressures in each 50 ms"
  plot         | "plot [NUMBER]"        | "draw a shot's pressure curve"
  valve        | "valve damage|replace" | "start a leak, or fit a new valve"
  defects      | "defects"              | "explain each defect, its cures and the risk"
  help         | "help"                 | "list these commands"
  quit         | "quit"                 | "close this connection"
}

pub fn parse(line: Str) -> Command fails BadCommand {
  // A `set` is accepted whole or not at all: it has a change for every one of its words.
  claim if succeeds and result is :set(changes) {
    spec written = line.words().list()
    changes.size == written.size - 1
      and every at in 0..changes.size { parse_change(written[at + 1]) == changes[at] }
  }

  words = line.words().list()
  [first, ..] = words else fail BadCommand.unknown_command
  verb = Verb.from_name(first) else fail BadCommand.unknown_command
  arguments = words[1..]
  match (verb, arguments) {
    (:set, [_, ..]) => :set(arguments.map(word => parse_change(word)))
    (:settings, []) => :settings
    (:heat, ["on"]) => :heat(true)
    (:heat, ["off"]) => :heat(false)
    (:status, []) => :status
    (:run, []) => :run(1)
    (:run, [cycles]) => :run(parse_order(cycles) else fail BadCommand.usage(verb))
    (:study, []) => :show_study
    (:study, [name, from, to, step, ..]) =>
      :start_study(parse_plan(name, from, to, step, arguments[4..]))
    (:stop, []) => :stop
    (:wait, []) => :wait
    (:purge, []) => :purge(default_charges)
    (:purge, [charges]) => :purge(parse_charges(charges) else fail BadCommand.usage(verb))
    (:counts, []) => :counts
    (:history, []) => :history
    (:shot, _) => :show(:cups, parse_shot_number(verb, arguments))
    (:curve, _) => :show(:curve, parse_shot_number(verb, arguments))
    (:plot, _) => :show(:plot, parse_shot_number(verb, arguments))
    (:valve, ["damage"]) => :damage_valve
    (:valve, ["replace"]) => :replace_valve
    (:defects, []) => :defects
    (:help, []) => :help
    (:quit, []) => :quit
    else => fail BadCommand.usage(verb)
  }
}

fn parse_order(word: Str) -> Order? { Order.of(try word.to_int()) }

fn parse_charges(word: Str) -> Charges? { Charges.of(try word.to_int()) }

fn parse_shot_number(verb: Verb, arguments: [Str]) -> Int? fails BadCommand {
  match arguments {
    [] => none
    [word] if word.to_int() is some(number) and number >= 1 => number
    else => fail BadCommand.usage(verb)
  }
}

fn parse_change(word: Str) -> Change fails BadCommand {
  (name, some(number)) = word.cut('=') else fail BadCommand.usage(:set)
  parse_setting(name, number)
}

fn parse_setting(name: Str, number: Str) -> Change fails BadCommand {
  setting = Setting.from_name(name) else fail BadCommand.unknown_setting
  value = Value.read(number) else fail BadCommand.bad_value(setting)
  Change.of(setting, value) else fail BadCommand.bad_value(setting)
}

fn parse_plan(name: Str, from: Str, to: Str, step: Str, options: [Str]) -> Plan fails BadCommand {
  (first, last) = (parse_setting(name, from), parse_setting(name, to))
  stride = Value.read(step) else fail BadCommand.usage(:study)
  (settle, shots) = parse_study_options(options) else fail BadCommand.usage(:study)
  Plan.of(first, last, stride, settle, shots) else fail BadCommand.usage(:study)
}

fn parse_study_options(words: [Str]) -> (Settling, Scored)? {
  var settle: Settling? = none, shots: Scored? = none
  for word in words {
    (name, some(number)) = word.cut('=') else return none
    match name {
      "settle" if settle is none => settle = try Settling.of(try number.to_int())
      "shots" if shots is none => shots = try Scored.of(try number.to_int())
      else => return none
    }
  }

  (settle else default_settle, shots else default_shots)
}
