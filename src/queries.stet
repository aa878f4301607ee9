// The requests that only read.
import ./fleet { Fleet, Health, Machine }
import ./names { Name }
import ./orders
import ./protocol { Query }
import ./state { State }

// A line of WHY names this many of the machines ahead, and as many of those that are down.
const max_names = 5

// Returns the reply, which is a count and then that many lines.
pub fn run(state: State, query: Query) -> Text {
  lines = match query {
    :services => service_lines(state)
    :machines => machine_lines(state, state.fleet.machines.all().keys())
    :show(machine) => [machine_line(state, machine)]
    :rack(rack) => machine_lines(state, state.fleet.machines_in(rack))
    :hosts(service) => machine_lines(state, state.fleet.hosts_of(service))
    :orders(machine) => order_lines(state, machine)
    :why(machine) => blocker_lines(state.fleet.as_if_heard_from(machine), machine)
    :queue => queue_lines(state.fleet.settled())
  }

  var reply = "OK {lines.size}"
  for line in lines { reply.add("\n{line}") }

  reply
}

// Such a query is right even if the fleet isn't settled, but then it has to settle a copy.
pub fn reads_holds(query: Query) -> Bool { query is :why(_) | :queue }

fn service_lines(state: State) -> List<Text> {
  state.fleet.services.all().to_list().map(((name, service)) => {
    "{name} required={service.required} healthy={state.fleet.healthy_count(name)}"
  })
}

fn blocker_lines(fleet: Fleet, name: Name) -> List<Text> {
  // WHY is answered for any machine in the map. It has a line for each blocker, and no other.
  claim succeeds == fleet.machines.has(name)
  claim if succeeds and fleet.is_ready() {
    if fleet.outage_of(name) is none {
      hosts = fleet.down_hosts(fleet.blockers(name), max_names)
      (every service: Name {
        if fleet.blocks(name, service) { result.has(blocker_line(fleet, name, service, hosts)) }
      })
        and every line in result {
          any service: Name {
            fleet.blocks(name, service) and line == blocker_line(fleet, name, service, hosts)
          }
        }
    } else {
      result.is_empty()
    }
  }

  blockers = fleet.blockers(name)
  down = fleet.down_hosts(blockers, max_names)
  blockers.map(service => blocker_line(fleet, name, service, down))
}

fn blocker_line(fleet: Fleet, name: Name, service: Name, down: Map<Name, List<Name>>) -> Text {
  elsewhere = fleet.healthy_elsewhere(fleet.machine(name), service)
  held = fleet.held_count(service, fleet.place(name))
  ahead = fleet.holds.first_hosts(service, fleet.holds.ahead_of(fleet.place(name)), max_names)
  counts = "required={fleet.required(service)} elsewhere={elsewhere} held={held}"
  "{service} {counts} ahead={ahead.join(",")} down={down[service].join(",")}"
}

fn queue_lines(fleet: Fleet) -> List<Text> {
  fleet.machines_in_line().map(name => {
    urgency = if orders.is_urgent_place(fleet.place(name)) { "urgent" } else { "routine" }
    "{name} {urgency} {standing(fleet, name).name}"
  })
}

type Standing = ready | waiting | stuck | away

fn standing(fleet: Fleet, name: Name) -> Standing {
  claim if succeeds and fleet.is_ready() {
    is_blocked = any service: Name { fleet.blocks(name, service) }
    match result {
      :ready => fleet.holds_copies(name) and not is_blocked
      :waiting => fleet.holds_copies(name) and is_blocked
      :stuck => fleet.last_heard(name) is not none and not fleet.holds_copies(name)
      :away => fleet.last_heard(name) is none
    }
  }

  if not fleet.machine(name).is_healthy() { return :away }
  if not fleet.is_holding(name) { return :stuck }
  if fleet.blockers(name).is_empty() { :ready } else { :waiting }
}

fn order_lines(state: State, machine: Name) -> List<Text> {
  _ = state.fleet.machine(machine)
  state.orders.history(machine).map(((key, order)) => {
    mark = if order.is_urgent { " urgent" } else { "" }
    "{key.1} {order.kind.name} {order.status.name}{mark}"
  })
}

fn machine_lines(state: State, names: [Name]) -> List<Text> {
  names.map(name => machine_line(state, name))
}

fn machine_line(state: State, name: Name) -> Text {
  machine = state.fleet.machine(name)
  pending = state.orders.pending_count(name)
  unconfirmed = state.orders.unconfirmed_count(name)
  health = describe(machine.health, machine.is_late())
  "{name} rack={machine.rack} health={health} pending={pending} unconfirmed={unconfirmed}"
}

table describe(health: Health, is_late: Bool) -> Str {
  :healthy(_)     | _     => "healthy"
  :silent         | _     => "silent"
  :maintenance(_) | false => "maintenance"
  :maintenance(_) | true  => "late"
  :failed(_)      | _     => "failed"
}
