// Compares the server's replies with a slow, plain model, which calls none of its code. The model
// keeps no counts, and works out from the time whether a machine has gone silent.
import random
import ./bench { Bench }
import ./fleet
import ./names { Name }

// This is short, so that many machines become late.
const outage_seconds = 90

data Host {
  rack: Text,
  copies: List<Text>,
  heard_at: Int? = none,
  outage: Int? = none,
  took_orders: Bool = false,  // whether its outage began with a bundle
  released_at: Int = 0,
}

data Job { host: Text, id: Text, kind: Text, stage: Text, queued: Int, is_urgent: Bool = false }

data Model {
  seconds: Int = 0,
  needs: Map<Text, Int> = Map(),
  hosts: Map<Text, Host> = Map(),
  retired: Map<Text, Host> = Map(),
  jobs: List<Job> = [],  // in the order that they were first given
  queuings: Int = 0,
  outages: Int = 0,
}

fn Model.health(self, host: Host) -> Str {
  if host.outage is not none {
    if not host.took_orders { return "failed" }
    return if @seconds - host.released_at >= outage_seconds { "late" } else { "maintenance" }
  }

  if host.heard_at is some(at) and @seconds - at <= 120 { "healthy" } else { "silent" }
}

fn Model.healthy(self, service: Str, leaving_out: Str = "") -> Int {
  var total = 0
  for name, host in @hosts {
    is_up = @health(host) == "healthy"
    if is_up and name != leaving_out { total += host.copies.count(copy_of => copy_of == service) }
  }

  total
}

fn Model.copies(self, name: Str, service: Str) -> Int {
  @hosts[name].copies.count(copy_of => copy_of == service)
}

fn Model.line(self) -> List<Text> {
  pending = @jobs.filter(job => job.stage == "pending").sorted_by(job => job.queued)
  Set.of((pending.filter(job => job.is_urgent) + pending).map(job => job.host)).keys()
}

fn Model.holds(self, name: Str) -> Bool {
  others = @names_where(host => @health(host) is "healthy" | "maintenance").filter(it => it != name)
  @health(@hosts[name]) == "healthy"
    and @hosts[name].copies.all(
      service => others.sum(it => @copies(it, service)) >= @needs[service]
    )
}

fn Model.holders_ahead(self, name: Str, service: Str) -> List<Text> {
  line = @line()
  line[..line.find(name) else line.size].filter(it => @holds(it) and @copies(it, service) > 0)
}

fn Model.held(self, name: Str, service: Str) -> Int {
  @holders_ahead(name, service).sum(it => @copies(it, service))
}

fn Model.blockers(self, name: Str) -> List<Text> {
  if @hosts[name].outage is not none { return [] }
  Set.of(@hosts[name].copies).keys().filter(service => {
    @healthy(service, name) - @held(name, service) < @needs[service]
  })
}

fn Model.ids(self, name: Str, stage: Str) -> List<Text> {
  @jobs.filter(job => job.host == name and job.stage == stage).map(job => job.id)
}

fn Model.names_where(self, is_wanted: fn(Host) -> Bool) -> List<Text> {
  @hosts.keys().sorted().filter(name => is_wanted(@hosts[name]))
}

// ## Agents' reports

fn Model.begin_outage(edit self, name: Str, took_orders: Bool) {
  @outages += 1
  @hosts[name].outage = @outages
  @hosts[name].took_orders = took_orders
}

fn Model.release(edit self, name: Str) {
  @begin_outage(name, took_orders: true)
  @hosts[name].released_at = @seconds
  for edit job in @jobs {
    if job.host == name and job.stage == "pending" { job.stage = "released" }
  }
}

fn Model.outage_reply(self, name: Str) -> Text {
  bundle = @jobs.filter(job => job.host == name and job.stage == "released")
  orders = bundle.map(job => " {job.id}:{job.kind}").join("")
  "OK OUTAGE {@hosts[name].outage else panic("no outage")}{orders}"
}

fn Model.call(edit self, name: Str) -> Text {
  if not @hosts.has(name) { return "ERR no_such_machine" }
  if @hosts[name].outage is none {
    @hosts[name].heard_at = @seconds
    if @ids(name, "pending").is_empty() { return "OK IDLE" }
    if not @blockers(name).is_empty() { return "OK WAIT {@blockers(name).join(" ")}" }
    @release(name)
  }

  @outage_reply(name)
}

fn Model.healthy_report(edit self, name: Str, outage: Int) -> Text {
  if not @hosts.has(name) { return "ERR no_such_machine" }
  if @hosts[name].outage is none { return "OK" }
  if @hosts[name].outage != outage { return "ERR stale_outage" }
  if not @ids(name, "released").is_empty() { return "ERR unconfirmed" }
  @hosts[name].outage = none
  @hosts[name].heard_at = @seconds
  "OK"
}

fn Model.broken_report(edit self, name: Str, outage: Int) -> Text {
  if not @hosts.has(name) { return "ERR no_such_machine" }
  if @hosts[name].outage != outage { return "ERR stale_outage" }
  if @ids(name, "released").is_empty() and not @ids(name, "pending").is_empty() {
    @release(name)
  } else {
    _ = @down(name)
  }

  @outage_reply(name)
}

fn Model.down(edit self, name: Str) -> Text {
  if not @hosts.has(name) { return "ERR no_such_machine" }
  @begin_outage(name, took_orders: not @ids(name, "released").is_empty())
  "OK"
}

// `stage` is "confirmed" or "canceled".
fn Model.end_job(edit self, name: Str, id: Str, stage: Str) -> Text {
  edit job =
    @jobs.first_where(it => it.host == name and it.id == id) else return "ERR no_such_order"
  if job.stage == "pending" and stage == "confirmed" { return "ERR not_released" }
  if job.stage is "confirmed" | "canceled" and job.stage != stage { return "ERR {job.stage}" }
  job.stage = stage
  "OK"
}

// ## Operators' commands

fn Model.set_service(edit self, service: Str, need: Int) -> Text {
  @needs[service] = need
  "OK"
}

fn Model.drop_service(edit self, service: Str) -> Text {
  if not @needs.has(service) { return "ERR no_such_service" }
  if @hosts.any((_, host) => host.copies.has(service)) { return "ERR in_use" }
  _ = @needs.swap_remove(service)
  "OK"
}

fn Model.set_host(edit self, name: Str, rack: Str, copies: [Text]) -> Text {
  if @needs.has(rack) { return "ERR rack_is_service" }
  if copies.any(service => not @needs.has(service)) { return "ERR no_such_service" }
  edit host = @hosts.get_or_insert(name, Host { rack, copies })
  host = Host { ..host, rack, copies }
  if @retired.swap_remove(name)?.outage is not none { @begin_outage(name, took_orders: false) }
  "OK"
}

fn Model.retire(edit self, name: Str) -> Text {
  if not @hosts.has(name) { return "ERR no_such_machine" }
  if not (@ids(name, "pending") + @ids(name, "released")).is_empty() { return "ERR in_use" }
  @retired[name] = @hosts[name]
  _ = @hosts.swap_remove(name)
  "OK"
}

fn Model.order(edit self, name: Str, id: Str, kind: Str) -> Text {
  if not @hosts.has(name) { return "ERR no_such_machine" }
  if @jobs.first_where(job => job.host == name and job.id == id) is some(job) {
    return if job.kind == kind { "OK {job.stage}" } else { "ERR id_taken" }
  }

  @queuings += 1
  @jobs.push(Job { host: name, id, kind, stage: "pending", queued: @queuings })
  "OK pending"
}

fn Model.requeue(edit self, name: Str, id: Str) -> Text {
  if not @hosts.has(name) { return "ERR no_such_machine" }
  at = @jobs.find_where(it => it.host == name and it.id == id) else return "ERR no_such_order"
  if @jobs[at].stage == "confirmed" { return "ERR confirmed" }
  if @jobs[at].stage != "pending" {
    @queuings += 1
    @jobs[at].stage = "pending"
    @jobs[at].queued = @queuings
  }

  "OK"
}

fn Model.urgent(edit self, name: Str, id: Str) -> Text {
  edit job =
    @jobs.first_where(it => it.host == name and it.id == id) else return "ERR no_such_order"
  if job.stage != "pending" { return "ERR not_pending" }
  job.is_urgent = true
  "OK"
}

fn Model.rack_down(edit self, rack: Str) -> Text {
  names = @names_where(host => host.rack == rack)
  for name in names { _ = @down(name) }

  if names.is_empty() { "ERR no_such_rack" } else { "OK" }
}

// ## Operators' queries

fn listing(lines: [Text]) -> Text { "OK {lines.size}" + lines.map(line => "\n{line}").join("") }

fn Model.list_services(self) -> Text {
  listing(@needs.keys().sorted().map(service => {
    "{service} required={@needs[service]} healthy={@healthy(service)}"
  }))
}

fn Model.list_machines(self, names: [Text]) -> Text {
  listing(names.map(name => {
    orders = "pending={@ids(name, "pending").size} unconfirmed={@ids(name, "released").size}"
    "{name} rack={@hosts[name].rack} health={@health(@hosts[name])} {orders}"
  }))
}

fn Model.show(self, name: Str) -> Text {
  if @hosts.has(name) { @list_machines([name]) } else { "ERR no_such_machine" }
}

fn Model.list_rack(self, rack: Str) -> Text {
  names = @names_where(host => host.rack == rack)
  if names.is_empty() { "ERR no_such_rack" } else { @list_machines(names) }
}

fn Model.list_hosts(self, service: Str) -> Text {
  if not @needs.has(service) { return "ERR no_such_service" }
  @list_machines(@names_where(host => host.copies.has(service)))
}

fn Model.list_orders(self, name: Str) -> Text {
  if not @hosts.has(name) { return "ERR no_such_machine" }
  listing(@jobs.filter(job => job.host == name).map(job => {
    "{job.id} {job.kind} {job.stage}" + if job.is_urgent { " urgent" } else { "" }
  }))
}

fn Model.why(self, name: Str) -> Text {
  if not @hosts.has(name) { return "ERR no_such_machine" }
  var heard = copy self
  heard.hosts[name].heard_at = @seconds
  listing(heard.blockers(name).map(service => {
    ahead = heard.holders_ahead(name, service).first_items(5).join(",")
    hosts = @names_where(host => host.copies.has(service) and @health(host) != "healthy")
    down = hosts.filter(it => it != name).first_items(5).join(",")
    counts = "elsewhere={@healthy(service, name)} held={heard.held(name, service)}"
    "{service} required={@needs[service]} {counts} ahead={ahead} down={down}"
  }))
}

fn Model.queue(self) -> Text {
  listing(@line().map(name => {
    is_urgent = @jobs.any(job => job.host == name and job.stage == "pending" and job.is_urgent)
    standing = if @health(@hosts[name]) != "healthy" {
      "away"
    } else if @blockers(name).is_empty() {
      "ready"
    } else if @holds(name) {
      "waiting"
    } else {
      "stuck"
    }

    "{name} {if is_urgent { "urgent" } else { "routine" }} {standing}"
  }))
}

// ## Random runs

// A request with the reply that it should get, or some time that passes.
pub type Step =
  | operator(request: Text, reply: Text)
  | agent(machine: Text, request: Text, reply: Text)
  | wait(seconds: Int)

fn pick(edit rng: random.Rng, choices: [Str]) -> Text { choices[rng.below(choices.size)] }

// Few machines host mail, so it can often be dropped.
fn pick_service(edit rng: random.Rng) -> Text {
  if rng.below(8) == 0 { "mail" } else { pick(edit rng, ["db", "web"]) }
}

// Takes one random step. An agent's steps mostly name its current order and outage, so that
// machines get through many outages.
fn Model.step(edit self, edit rng: random.Rng) -> Step {
  name = pick(edit rng, ["a", "b", "c", "d"])
  rack = pick(edit rng, ["r1", "r2", "mail"])  // Sometimes mail is a service too.
  if rng.below(if @hosts.has(name) { 30 } else { 2 }) == 0 {
    copies = List.filled_by(rng.below(4), _ => pick_service(edit rng))
    return :operator("MACHINE {name} {rack} {copies.join(" ")}", @set_host(name, rack, copies))
  }

  service = pick(edit rng, ["db", "web", "mail"])
  need = rng.below(4)
  kind = pick(edit rng, ["reboot", "repair"])
  any_id = "{rng.below(12)}"
  id = if rng.below(4) == 0 { any_id } else { @ids(name, "released").first() else any_id }
  outage = max((@hosts.get(name)?.outage else 1) - if rng.below(4) == 0 { 1 } else { 0 }, 0)
  pending_id = if rng.below(4) == 0 { any_id } else { @ids(name, "pending").last() else any_id }
  canceled_id = if rng.below(4) == 0 { any_id } else { @ids(name, "canceled").first() else id }
  match rng.below(57) {
    0..=9 => :agent(name, "CALL", @call(name))
    10..=15 => :agent(name, "CONFIRM {id}", @end_job(name, id, "confirmed"))
    16..=23 => :agent(name, "HEALTHY {outage}", @healthy_report(name, outage))
    24..=25 => :agent(name, "BROKEN {outage}", @broken_report(name, outage))
    26 => :agent(name, "DOWN", @down(name))
    27..=33 => :operator("ORDER {name} {any_id} {kind}", @order(name, any_id, kind))
    34 => :operator("CANCEL {name} {id}", @end_job(name, id, "canceled"))
    35 => :operator("RETIRE {name}", @retire(name))
    36 => :operator("DOWN MACHINE {name}", @down(name))
    37 => :operator("DOWN RACK {rack}", @rack_down(rack))
    38..=39 => :operator("SERVICE {service} {need}", @set_service(service, need))
    40 => :operator("DROP {service}", @drop_service(service))
    41 => :operator("WHY {name}", @why(name))
    42 => :operator("SERVICES", @list_services())
    43 => :operator("MACHINES", @list_machines(@names_where(_ => true)))
    44 => :operator("SHOW {name}", @show(name))
    45 => :operator("RACK {rack}", @list_rack(rack))
    46 => :operator("HOSTS {service}", @list_hosts(service))
    47 => :operator("ORDERS {name}", @list_orders(name))
    48..=49 => :operator("URGENT {name} {pending_id}", @urgent(name, pending_id))
    50..=51 => :operator("QUEUE", @queue())
    52 => :operator("WHY {name}", @why(name))
    53..=54 => :operator("REQUEUE {name} {canceled_id}", @requeue(name, canceled_id))
    else => {
      seconds = [1, 30, 60, 120][rng.below(4)]
      @seconds += seconds
      :wait(seconds)
    }
  }
}

// Returns a run that starts from an empty server, and has about `size` steps.
pub fn random_run(seed: u32, size: Size) -> List<Step> {
  var model = Model {}, rng = random.new(seed), steps = List<Step>()
  for service in ["db", "web"] {
    steps.push(:operator("SERVICE {service} 1", model.set_service(service, 1)))
  }

  for _ in 0..size { steps.push(model.step(edit rng)) }

  steps
}

test "every reply agrees with a plain model" (seed: u32) {
  var bench = Bench {}
  bench.limits.outage = 1s * outage_seconds
  for step in random_run(seed, 400) {
    match step {
      :operator(request, reply) => expect (request, bench.operator(request)) == (request, reply)
      :agent(machine, request, reply) =>
        expect (request, bench.agent(machine, request)) == (request, reply)
      :wait(seconds) => bench.now += 1s * seconds
    }
  }
}

// The runs above seldom have a long line, since they have few machines and many accidents.
test "a long line agrees with the plain model" (seed: u32) {
  var model = Model {}, rng = random.new(seed), bench = Bench {}
  bench.limits.outage = 1s * outage_seconds
  machines = List.filled_by(8, i => Name("m{i}"))
  for turn in 0..200 {
    name = machines[rng.below(machines.size)]
    service = pick(edit rng, ["db", "web", "mail"])
    outage = model.hosts.get(name)?.outage else 0
    match if model.needs.size < 3 { 0 } else if model.hosts.has(name) { rng.below(23) } else { 1 } {
      0 => {
        need = max(model.healthy(service) - rng.below(4), 0)
        expect bench.operator("SERVICE {service} {need}") == model.set_service(service, need)
      }
      1 => {
        copies = List.filled_by(rng.below(4), _ => pick(edit rng, ["db", "web", "mail"]))
        request = "MACHINE {name} r {copies.join(" ")}"
        expect bench.operator(request) == model.set_host(name, "r", copies)
      }
      2..=6 =>
        expect bench.operator("ORDER {name} {turn} reboot") == model.order(name, "{turn}", "reboot")
      7 => {
        id = model.ids(name, "pending").last() else "none"
        expect bench.operator("URGENT {name} {id}") == model.urgent(name, id)
      }
      8..=10 => {
        for id in model.ids(name, "released") {
          expect bench.agent(name, "CONFIRM {id}") == model.end_job(name, id, "confirmed")
        }

        expect bench.agent(name, "HEALTHY {outage}") == model.healthy_report(name, outage)
      }
      11 => {
        if turn % 2 == 0 { fleet.restart(edit bench.state.fleet) }
        model.seconds += 30
        bench.now += 30s
      }
      12..=13 => {
        expect bench.operator("QUEUE") == model.queue()
        expect bench.operator("WHY {name}") == model.why(name)
      }
      14 => {
        id = model.ids(name, "pending").first() else "none"
        expect bench.operator("CANCEL {name} {id}") == model.end_job(name, id, "canceled")
      }
      15..=16 => {
        jobs = model.jobs.filter(job => job.host == name)
        id = if jobs.is_empty() { "none" } else { jobs[rng.below(jobs.size)].id }
        expect bench.operator("REQUEUE {name} {id}") == model.requeue(name, id)
      }
      else => expect bench.agent(name, "CALL") == model.call(name)
    }
  }
}

// A change to the odds could otherwise leave the first test with nothing but refusals to compare.
test "random runs reach the rarer replies" {
  var exchanges = List<Text>()
  for seed in 0..20 {
    for step in random_run(u32(seed), 400) {
      if step is :operator(request, reply) | :agent(_, request, reply) {
        exchanges.push("{request} => {reply}")
      }
    }
  }

  for (request, reply) in [
    ("CALL", "OK WAIT"),
    ("CALL", ":reboot"),
    ("CALL", ":repair"),
    ("BROKEN", ":repair"),
    ("HEALTHY", "ERR unconfirmed"),
    ("HEALTHY", "ERR stale_outage"),
    ("CONFIRM", "ERR canceled"),
    ("ORDER ", "OK confirmed"),
    ("ORDER ", "ERR id_taken"),
    ("MACHINE ", "ERR rack_is_service"),
    ("RACK mail", "rack=mail"),
    ("RETIRE", "OK"),
    ("DROP", "OK"),
    ("DROP", "ERR in_use"),
    ("DOWN MACHINE", "OK"),
    ("WHY", "elsewhere=1"),
    ("WHY", "held=1"),
    ("QUEUE", "urgent ready"),
    ("QUEUE", "waiting"),
    ("QUEUE", "stuck"),
    ("QUEUE", "away"),
    ("MACHINES", "health=maintenance"),
    ("MACHINES", "health=late"),
    ("ORDERS", "released"),
    ("ORDERS", "pending urgent"),
    ("URGENT", "ERR not_pending"),
    ("REQUEUE", "OK"),
    ("REQUEUE", "ERR confirmed"),
    ("REQUEUE", "ERR no_such_machine"),
  ] {
    expect exchanges.any(exchange => exchange.starts_with(request) and exchange.contains(reply))
  }
}
