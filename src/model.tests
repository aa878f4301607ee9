// Compares the server's replies with a slow, plain model, which calls none of its code. The model
// keeps no counts, and works out from the time whether a machine has gone silent.
import random
import ./bench { Bench }

data Host { rack: Text, copies: List<Text>, heard_at: Int? = none, outage: Int? = none }
data Job { host: Text, id: Text, stage: Text }

data Model {
  seconds: Int = 0,
  needs: Map<Text, Int> = Map.of_pairs([("db", 1), ("web", 1)]),
  hosts: Map<Text, Host> = Map(),
  jobs: List<Job> = [],
  outages: Int = 0,
}

fn Model.healthy(self, service: Str, leaving_out: Str = "") -> Int {
  var total = 0
  for name, host in @hosts {
    is_up = host.outage is none and host.heard_at is some(at) and @seconds - at <= 120
    if is_up and name != leaving_out { total += host.copies.count(copy_of => copy_of == service) }
  }

  total
}

fn Model.blockers(self, name: Str) -> List<Text> {
  if @hosts[name].outage is not none { return [] }
  Set.of(@hosts[name].copies).keys().filter(service => @healthy(service, name) < @needs[service])
}

fn Model.ids(self, name: Str, stage: Str) -> List<Text> {
  @jobs.filter(job => job.host == name and job.stage == stage).map(job => job.id)
}

fn Model.begin_outage(edit self, name: Str) {
  @outages += 1
  @hosts[name].outage = @outages
}

fn Model.release(edit self, name: Str) {
  @begin_outage(name)
  for edit job in @jobs {
    if job.host == name and job.stage == "pending" { job.stage = "released" }
  }
}

fn Model.outage_reply(self, name: Str) -> Text {
  orders = @ids(name, "released").map(id => " {id}:reboot").join("")
  "OK OUTAGE {@hosts[name].outage else panic("no outage")}{orders}"
}

fn Model.call(edit self, name: Str) -> Text {
  if @hosts[name].outage is none {
    @hosts[name].heard_at = @seconds
    if @ids(name, "pending").is_empty() { return "OK IDLE" }
    if not @blockers(name).is_empty() { return "OK WAIT {@blockers(name).join(" ")}" }
    @release(name)
  }

  @outage_reply(name)
}

fn Model.healthy_report(edit self, name: Str, outage: Int) -> Text {
  if @hosts[name].outage is none { return "OK" }
  if @hosts[name].outage != outage { return "ERR stale_outage" }
  if not @ids(name, "released").is_empty() { return "ERR unconfirmed" }
  @hosts[name].outage = none
  @hosts[name].heard_at = @seconds
  "OK"
}

fn Model.broken_report(edit self, name: Str, outage: Int) -> Text {
  if @hosts[name].outage != outage { return "ERR stale_outage" }
  if @ids(name, "released").is_empty() and not @ids(name, "pending").is_empty() { @release(name) }
  @outage_reply(name)
}

fn Model.down(edit self, name: Str) -> Text {
  if @ids(name, "released").is_empty() { @begin_outage(name) }
  "OK"
}

fn Model.order(edit self, name: Str, id: Str) -> Text {
  if @jobs.first_where(job => job.host == name and job.id == id) is some(job) {
    return "OK {job.stage}"
  }

  @jobs.push(Job { host: name, id, stage: "pending" })
  "OK pending"
}

// `stage` is "confirmed" or "canceled".
fn Model.end_job(edit self, name: Str, id: Str, stage: Str) -> Text {
  edit job =
    @jobs.first_where(it => it.host == name and it.id == id) else return "ERR no_such_order"
  if job.stage == "pending" and stage == "confirmed" { return "ERR not_released" }
  if job.stage is "confirmed" | "canceled" and job.stage != stage { return "ERR {job.stage}" }
  job.stage = stage
  "OK"
}

fn Model.retire(edit self, name: Str) -> Text {
  if not (@ids(name, "pending") + @ids(name, "released")).is_empty() { return "ERR in_use" }
  _ = @hosts.swap_remove(name)
  "OK"
}

fn listing(lines: [Text]) -> Text { "OK {lines.size}" + lines.map(line => "\n{line}").join("") }

// Takes one random step in both. An agent's steps mostly name its current order and outage, so
// that machines get through many outages.
fn step(edit bench: Bench, edit model: Model, edit rng: random.Rng) {
  name = ["a", "b", "c", "d"][rng.below(4)]
  rack = ["r1", "r2"][rng.below(2)]
  if not model.hosts.has(name) or rng.below(30) == 0 {
    copies: List<Text> = List.filled_by(rng.below(4), _ => ["db", "web"][rng.below(2)])
    expect bench.operator("MACHINE {name} {rack} {copies.join(" ")}") == "OK"
    edit host = model.hosts.get_or_insert(name, Host { rack, copies })
    host = Host { ..host, rack, copies }
    return
  }

  any_id = "{rng.below(12)}"
  id = if rng.below(4) == 0 { any_id } else { model.ids(name, "released").first() else any_id }
  outage = max((model.hosts[name].outage else 1) - if rng.below(4) == 0 { 1 } else { 0 }, 0)
  match rng.below(40) {
    0..=9 => expect bench.agent(name, "CALL") == model.call(name)
    10..=15 => expect bench.agent(name, "CONFIRM {id}") == model.end_job(name, id, "confirmed")
    16..=22 => expect bench.agent(name, "HEALTHY {outage}") == model.healthy_report(name, outage)
    23..=24 => expect bench.agent(name, "BROKEN {outage}") == model.broken_report(name, outage)
    25 => expect bench.agent(name, "DOWN") == model.down(name)
    26..=31 => expect bench.operator("ORDER {name} {any_id} reboot") == model.order(name, any_id)
    32 => expect bench.operator("CANCEL {name} {id}") == model.end_job(name, id, "canceled")
    33 => expect bench.operator("RETIRE {name}") == model.retire(name)
    34 => {
      own_rack = copy model.hosts[name].rack
      expect bench.operator("DOWN RACK {own_rack}") == "OK"
      for each_name in model.hosts.keys().sorted() {
        if model.hosts[each_name].rack == own_rack { _ = model.down(each_name) }
      }
    }
    35 => {
      service = ["db", "web"][rng.below(2)]
      model.needs[service] = rng.below(4)
      expect bench.operator("SERVICE {service} {model.needs[service]}") == "OK"
    }
    36 => expect bench.operator("WHY {name}") == listing(model.blockers(name).map(service => {
      "{service} required={model.needs[service]} elsewhere={model.healthy(service, name)}"
    }))
    37 => expect bench.operator("SERVICES") == listing(model.needs.map((service, need) => {
      "{service} required={need} healthy={model.healthy(service)}"
    }))
    else => {
      seconds = [1, 30, 60, 120][rng.below(4)]
      model.seconds += seconds
      bench.now += 1s * seconds
    }
  }
}

test "every reply agrees with a plain model" (seed: u32) {
  var bench = Bench(["SERVICE db 1", "SERVICE web 1"]), model = Model {}, rng = random.new(seed)
  for _ in 0..300 { step(edit bench, edit model, edit rng) }
}
