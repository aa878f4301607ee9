// Judges the server only by what its clients have said and been told. The plain model supplies the
// requests, but its replies aren't used, since it could share a mistake with the server.
import random
import ./bench { Bench }
import ./model
import ./names { Name }

test "a machine that went down never counts as healthy until its agent says so" (seed: u32) {
  var bench = Bench {}, down = Set<Text>()
  for step in model.random_run(seed, 400) {
    match step {
      :operator(request, _) => {
        reply = bench.operator(request)
        if reply == "OK" and request.strip_prefix("DOWN MACHINE ") is some(machine) {
          down.add(machine)
        }
      }
      :agent(machine, request, _) => {
        reply = bench.agent(machine, request)
        if reply.starts_with("OK OUTAGE") or (request == "DOWN" and reply == "OK") {
          down.add(machine)
        }

        if request.starts_with("HEALTHY") and reply == "OK" { down.swap_remove(machine) }
      }
      :wait(seconds) => bench.now += 1s * seconds
    }

    for machine in down {
      expect not bench.operator("SHOW {machine}").contains("health=healthy")
    }
  }
}

test "an order whose confirmation was acknowledged is never sent again" (seed: u32) {
  var bench = Bench {}, confirmed = Set<(Text, Text)>()
  for step in model.random_run(seed, 400) {
    match step {
      :operator(request, _) => _ = bench.operator(request)
      :agent(machine, request, _) => {
        reply = bench.agent(machine, request)
        expect not confirmed.any(((owner, id)) => owner == machine and reply.contains(" {id}:"))
        if reply == "OK" and request.strip_prefix("CONFIRM ") is some(id) {
          confirmed.add((machine, id))
        }
      }
      :wait(seconds) => bench.now += 1s * seconds
    }
  }
}

// Each round of calls releases at least the first in line, however eager the others are.
test "no machine is starved by orders that keep arriving" (seed: u32) {
  var bench = Bench(["SERVICE x 0", "SERVICE y 0", "SERVICE z 0"]), rng = random.new(seed)
  var machines = List.filled_by(10, i => Name("m{i}")), hosted = Map<Text, Int>()
  for machine in machines {
    services = ["x", "y", "z"].filter(_ => rng.below(2) == 0)
    for service in services { hosted.increment(service) }
    expect bench.operator("MACHINE {machine} r {services.join(" ")}") == "OK"
    expect bench.agent(machine, "CALL") == "OK IDLE"
    expect bench.operator("ORDER {machine} 0 reboot") == "OK pending"
  }

  for service, count in hosted {
    expect bench.operator("SERVICE {service} {count - 1}") == "OK"
  }

  var rounds_waited = Map.of(machines, machine => (machine, 0))
  for round in 1..30 {
    rng.shuffle(edit machines)
    replies = machines.map(machine => bench.agent(machine, "CALL"))
    for i, machine in machines {
      rounds_waited.increment(machine)
      expect rounds_waited[machine] <= machines.size
      ["OK", "OUTAGE", outage, order] = replies[i].words().list()[..] else continue
      for request in ["CONFIRM {order.cut(':').0}", "HEALTHY {outage}"] {
        expect bench.agent(machine, request) == "OK"
      }

      expect bench.operator("ORDER {machine} {round} reboot") == "OK pending"
      rounds_waited[machine] = 0
    }
  }
}
