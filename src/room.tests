import ./bench { Bench }
import ./protocol

// Machine a's order x is pending, and its order y is canceled.
fn short_of_memory() -> Bench {
  var bench = Bench(["SERVICE db 1", "SERVICE web 0", "MACHINE a r1 db web", "MACHINE b r2 db"])
  bench.send_all(["ORDER a x reboot", "ORDER a y reboot", "CANCEL a y"])
  bench.is_memory_short = true
  bench
}

test "when memory is short, only a command that adds something is refused" {
  for (line, reply) in [
    ("SERVICE mail 1", "ERR try_again"),
    ("SERVICE db 2", "OK"),
    ("MACHINE c r1", "ERR try_again"),
    ("MACHINE b r2 db web", "ERR try_again"),
    ("MACHINE b r1 db", "OK"),
    ("ORDER b x reboot", "ERR try_again"),
    ("ORDER a x reboot", "OK pending"),
    ("REQUEUE a y", "ERR try_again"),
    ("REQUEUE a x", "OK"),
    ("DOWN RACK r1", "OK"),
  ] {
    var bench = short_of_memory()
    expect (line, bench.operator(line)) == (line, reply)
  }
}

test "any other reason to refuse a command comes before short memory" {
  var bench = short_of_memory()
  expect bench.operator("REQUEUE a nope") == "ERR no_such_order"
  expect bench.operator("ORDER c x reboot") == "ERR no_such_machine"
  expect bench.operator("MACHINE c db") == "ERR rack_is_service"
}

test "the store's own check lets off every command but SERVICE, MACHINE, ORDER and REQUEUE" {
  checked = ["SERVICE db 1", "MACHINE a r", "ORDER a x reboot", "REQUEUE a x"]
  let_off = ["DROP db", "RETIRE a", "CANCEL a x", "URGENT a x", "DOWN MACHINE a", "DOWN RACK r"]
  for line in checked { expect can_add_data(parse_command(line)) }
  for line in let_off { expect not can_add_data(parse_command(line)) }
}

fn parse_command(line: Str) -> Command {
  :command(command) = protocol.parse(line) else panic("each line is a command")
  command
}
