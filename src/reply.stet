// Words what the press sends. A reply is any number of lines of data, and then one line that begins
// with `ok` or `error`.
import ./barrel { Zone, soak_time }
import ./command { BadCommand }
import ./press { Press, Refusal }
import ./recipe { Setting, Value }

pub const greeting = "ok cup molding press\n"

pub fn error(code: Str, message: Str) -> Text { "error {code}: {message}\n" }

// Ends each line of data, and closes the reply.
fn listing(lines: [Text]) -> Text { lines.map(line => "{line}\n").join("") + "ok\n" }

fn number(value: Value) -> Text { value.text().without_trailing_zeros() }

fn seconds(time: Duration) -> Text { time.float_seconds().to_fixed(1) }

fn range(setting: Setting) -> Text { "{number(setting.low)}..{number(setting.high)}" }

pub fn bad_command(problem: BadCommand) -> Text {
  match problem {
    :unknown_command => error("unknown_command", "that isn't a command")
    :usage(verb) => error("usage", verb.usage)
    :unknown_setting => error("unknown_setting", "`settings` lists the names")
    :bad_value(setting) =>
      error("bad_value", "{setting.name} takes {range(setting)} {setting.unit}, in steps of 0.1")
  }
}

pub fn refusal(reason: Refusal) -> Text {
  error(reason.name, match reason {
    :heaters_off => "the screw won't turn in a cold barrel, so send `heat on` first"
    :running => "send `stop`, and `wait` for the cycle to end"
  })
}

pub fn settings(press: Press) -> Text {
  listing(Setting.all.map(setting => {
    value = press.recipe.value(setting)
    "setting {setting.name}={number(value)} unit={setting.unit} range={range(setting)}"
  }))
}

pub fn status(press: Press) -> Text {
  barrel = press.barrel
  heat = if barrel.is_heating { "on" } else { "off" }
  zones = Zone.all.map(zone => "{zone.name}={barrel.celsius(zone).to_fixed(1)}").join(" ")
  listing([
    "press clock={seconds(press.clock)}",
    "barrel heat={heat} {zones} soak_left={seconds(soak_time - barrel.soaked_for)}",
  ])
}
