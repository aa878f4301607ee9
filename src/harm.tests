// Judges the server only by what its clients have said and been told. The plain model supplies the
// requests, but its replies aren't used, since it could share a mistake with the server.
import ./bench { Bench }
import ./model

test "a machine that went down never counts as healthy until its agent says so" (seed: u32) {
  var bench = Bench {}, down = Set<Text>()
  for step in model.random_run(seed, 400) {
    match step {
      :operator(request, _) => {
        reply = bench.operator(request)
        if reply == "OK" and request.strip_prefix("DOWN MACHINE ") is some(machine) {
          down.add(machine)
        }
      }
      :agent(machine, request, _) => {
        reply = bench.agent(machine, request)
        if reply.starts_with("OK OUTAGE") or (request == "DOWN" and reply == "OK") {
          down.add(machine)
        }

        if request.starts_with("HEALTHY") and reply == "OK" { down.swap_remove(machine) }
      }
      :wait(seconds) => bench.now += 1s * seconds
    }

    for machine in down {
      expect not bench.operator("SHOW {machine}").contains("health=healthy")
    }
  }
}
