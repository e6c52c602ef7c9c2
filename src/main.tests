// These tests run the real main on a simulated network and clock.
import server/scenarios { checkpoint, send_sigterm, wait, write_bytes }
import ./reply

fn with_server(scenario: fn()) {
  scenarios.run(main, settings: ["--listen", "127.0.0.1:8090"], scenario)
}

// Sends a line on the named connection, and returns what comes back, without any greeting.
fn send(connection: Str, line: Str) -> Text {
  write_bytes(connection, "{line}\n", 1s).bytes().utf8_lossy().trim_prefix(reply.greeting)
}

test "technicians share one press" with scenarios {
  with_server(() => {
    expect send("ann", "set hold_time=3.5 hold_pressure=450") == "ok\n"
    listed = send("bob", "settings")
    expect listed.contains("setting hold_time=3.5 unit=s range=0..10\n")
    expect listed.contains("setting hold_pressure=450 unit=bar range=0..1000\n")
  })
}

test "a set with one bad value changes nothing" with scenarios {
  with_server(() => {
    before = send("ann", "settings")
    expect send("ann", "set hold_time=3 cool_time=61")
      == "error bad_value: cool_time takes 0..60 s, in steps of 0.1\n"
    expect send("ann", "settings") == before
  })
}

test "an unknown command closes only a connection that opens with it" with scenarios {
  with_server(() => {
    before = send("ann", "settings")
    expect write_bytes("mailer", "EHLO there\nset hold_time=9\n", 1s).is_closed()
    expect send("ann", "setings").starts_with("error unknown_command:")
    expect send("ann", "\r\nsettings\r") == before
    expect write_bytes("ann", "quit\n", 1s).is_closed()
  })
}

test "a line that is too long is refused" with scenarios {
  with_server(() => {
    expect send("ann", "set hold_time=3".pad_end(1024)) == "ok\n"
    expect send("ann", "set hold_time=3".pad_end(1025)).starts_with("error too_long:")
  })
}

test "the barrel heats and soaks as time passes" with scenarios {
  with_server(() => {
    expect send("ann", "status")
      .contains("heat=off rear=20.0 middle=20.0 front=20.0 soak_left=300.0")
    expect send("ann", "heat on") == "ok\n"
    wait(70s)
    expect send("ann", "status")
      .contains("heat=on rear=210.0 middle=225.0 front=235.0 soak_left=0.0")
  })
}

test "a shutdown doesn't wait for an idle client" with scenarios {
  with_server(() => {
    _ = send("ann", "settings")
    since = checkpoint()
    send_sigterm()
    expect since.exit_codes() == [0]
    expect checkpoint().at - since.at < 1000
  })
}
