// The requests that only read.
import ./fleet { Fleet, Health, Machine, those_before_are_ahead }
import ./names { Name }
import ./orders
import ./protocol { Query }
import ./state { State }

// A line of WHY names this many of the machines ahead, and as many of those that are down.
const max_names = 5

// Returns the reply, which is a count and then that many lines.
pub fn run(state: State, query: Query) -> Text {
  lines = match query {
    :services => service_lines(state)
    :machines => machine_lines(state, state.fleet.machines.all().keys())
    :show(machine) => [machine_line(state, machine)]
    :rack(rack) => machine_lines(state, state.fleet.machines_in(rack))
    :hosts(service) => machine_lines(state, state.fleet.hosts_of(service))
    :orders(machine) => order_lines(state, machine)
    :why(machine) => blocker_lines(state.fleet.as_if_heard_from(machine), machine)
    :queue => queue_lines(state.fleet.fully_seated())
  }

  var reply = "OK {lines.size}"
  for line in lines { reply.add("\n{line}") }

  reply
}

// Such a query is right even if the fleet isn't fully seated, but then it has to seat a copy.
pub fn reads_holds(query: Query) -> Bool { query is :why(_) | :queue }

fn service_lines(state: State) -> List<Text> {
  state.fleet.services.all().to_list().map(((name, service)) => {
    "{name} required={service.required} healthy={state.fleet.healthy_count(name)}"
  })
}

fn blocker_lines(fleet: Fleet, name: Name) -> List<Text> {
  // WHY is answered for any machine in the map. It has a line for each blocker, and no other.
  claim succeeds == fleet.machines.has(name)
  claim if succeeds and fleet.can_trust_holds() {
    if fleet.outage_of(name) is none {
      hosts = down_hosts(fleet, fleet.blockers(name))
      (every service: Name {
        if fleet.blocks(name, service) { result.has(blocker_line(fleet, name, service, hosts)) }
      })
        and every line in result {
          any service: Name {
            fleet.blocks(name, service) and line == blocker_line(fleet, name, service, hosts)
          }
        }
    } else {
      result.is_empty()
    }
  }

  blockers = fleet.blockers(name)
  down = down_hosts(fleet, blockers)
  blockers.map(service => blocker_line(fleet, name, service, down))
}

fn blocker_line(fleet: Fleet, name: Name, service: Name, down: Map<Name, List<Name>>) -> Text {
  elsewhere = fleet.healthy_elsewhere(fleet.machine(name), service)
  held = fleet.held_count(service, fleet.place(name))
  first = fleet.holds.first_hosts(service, fleet.holds.ahead_of(fleet.place(name)), max_names)
  counts = "required={fleet.required(service)} elsewhere={elsewhere} held={held}"
  "{service} {counts} ahead={first.join(",")} down={down[service].join(",")}"
}

// Returns the first few of each service's hosts that aren't healthy, by name.
fn down_hosts(fleet: Fleet, services: [Name]) -> Map<Name, List<Name>> {
  var hosts = Map.of(services, service => (service, List<Name>()))
  for row in fleet.machines.all_by(it => it.down) {
    if hosts.all((_, names) => names.size == max_names) { break }
    for service in row.value().replicas {
      if edit hosts.get(service) is some(names) and names.size < max_names {
        names.push_unique(row.key())
      }
    }
  }

  hosts
}

fn queue_lines(fleet: Fleet) -> List<Text> {
  names = fleet.machines_in_line()
  var lines = List<Text>()
  for at, standing in standings(fleet, names) {
    urgency = if orders.is_urgent_place(fleet.place(names[at])) { "urgent" } else { "routine" }
    lines.push("{names[at]} {urgency} {standing.name}")
  }

  lines
}

type Standing = ready | waiting | stuck | away

spec fn Standing.is_true_of(self, fleet: Fleet, name: Name) -> Bool {
  is_blocked = any service: Name { fleet.blocks(name, service) }
  match self {
    :ready => fleet.holds_copies(name) and not is_blocked
    :waiting => fleet.holds_copies(name) and is_blocked
    :stuck => fleet.last_heard(name) is not none and not fleet.holds_copies(name)
    :away => fleet.last_heard(name) is none
  }
}

// Adds up the held copies on its way down the line, which is quicker than asking for each machine.
fn standings(fleet: Fleet, names: [Name]) -> List<Standing> {
  proved require fleet.is_lined_up_as(names)
  claim if succeeds { result.size == names.size }
  claim if succeeds and fleet.can_trust_holds() {
    every at, standing in result { standing.is_true_of(fleet, names[at]) }
  }

  var all = List<Standing>(), held = Map<Name, Int>()
  for done, name in names {
    invariant if fleet.can_trust_holds() {
      (every at, standing in all { standing.is_true_of(fleet, names[at]) })
        and every service: Name {
          (held.get(service) else 0)
            == names[..done].sum(other => fleet.held_copies(other, service))
        }
    }

    prove every service: Name {
      if fleet.can_trust_holds() {
        (held.get(service) else 0) == fleet.held_ahead(service, fleet.place(name))
      }
    } by {
      those_before_are_ahead(fleet, names, done, service)
    }

    all.push(standing_behind(fleet, name, edit held))
  }

  all
}

// `held` is the copies that are held ahead of the machine, and any that it holds are added.
fn standing_behind(fleet: Fleet, name: Name, edit held: Map<Name, Int>) -> Standing {
  claim if succeeds and fleet.can_trust_holds() {
    every service: Name {
      (held.get(service) else 0)
        == ((old held).get(service) else 0) + fleet.held_copies(name, service)
    }
  }

  claim if succeeds and fleet.can_trust_holds() and every service: Name {
    ((old held).get(service) else 0) == fleet.held_ahead(service, fleet.place(name))
  } {
    result.is_true_of(fleet, name)
  }

  machine = fleet.machine(name)
  if not machine.is_healthy() { return :away }
  if not fleet.is_holding(name) { return :stuck }
  is_blocked = Set.of(machine.replicas).any(service => {
    fleet.healthy_elsewhere(machine, service) - (held.get(service) else 0) < fleet.required(service)
  })

  for done, service in machine.replicas {
    invariant every other: Name {
      (held.get(other) else 0)
        == ((old held).get(other) else 0) + machine.replicas[..done].count(it => it == other)
    }

    held[service] = (held.get(service) else 0) + 1
  }

  if is_blocked { :waiting } else { :ready }
}

fn order_lines(state: State, machine: Name) -> List<Text> {
  _ = state.fleet.machine(machine)
  state.orders.history(machine).map(((key, order)) => {
    mark = if order.is_urgent { " urgent" } else { "" }
    "{key.1} {order.kind.name} {order.status.name}{mark}"
  })
}

fn machine_lines(state: State, names: [Name]) -> List<Text> {
  names.map(name => machine_line(state, name))
}

fn machine_line(state: State, name: Name) -> Text {
  machine = state.fleet.machine(name)
  pending = state.orders.pending_count(name)
  unconfirmed = state.orders.unconfirmed_count(name)
  health = describe(machine.health, machine.is_late())
  "{name} rack={machine.rack} health={health} pending={pending} unconfirmed={unconfirmed}"
}

table describe(health: Health, is_late: Bool) -> Str {
  :healthy(_)     | _     => "healthy"
  :silent         | _     => "silent"
  :maintenance(_) | false => "maintenance"
  :maintenance(_) | true  => "late"
  :failed(_)      | _     => "failed"
}
