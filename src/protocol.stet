// Parses a line into a request. README.md lists the commands.
import ./access { Credential }
import ./fleet { Outage }
import ./names { Name }
import ./orders { Kind }
import ./rejection { Rejection }

pub type Request = query(Query) | command(Command) | report(Report)

pub type Query =
  | services
  | machines
  | show(machine: Name)
  | rack(rack: Name)
  | hosts(service: Name)
  | orders(machine: Name)
  | why(machine: Name)
  | queue

pub type Command =
  | set_service(name: Name, required: Size)
  | drop_service(name: Name)
  | set_machine(name: Name, rack: Name, replicas: List<Name>)
  | retire_machine(name: Name)
  | order(machine: Name, id: Name, kind: Kind)
  | cancel(machine: Name, id: Name)
  | urgent(machine: Name, id: Name)
  | requeue(machine: Name, id: Name)
  | machine_down(name: Name)
  | rack_down(name: Name)

// What an agent says about its own machine.
pub type Report = call | confirm(id: Name) | healthy(Outage) | broken(Outage) | down

// Parses a connection's first line.
pub fn parse_sign_in(line: [u8]) -> Credential {
  text = line.utf8() else fail Rejection.bad_token
  match text.words().list()[..] {
    ["AUTH", "OPERATOR", token] => Credential { role: :operator, token }
    ["AUTH", "AGENT", token] => Credential { role: :agent, token }
    else => fail Rejection.bad_token
  }
}

pub fn parse(line: [u8]) -> Request {
  text = line.utf8() else fail Rejection.unknown_command
  words = text.words().list()
  match words[..] {
    ["SERVICE", name, required] => :command(:set_service(parse_name(name), parse_number(required)))
    ["DROP", name] => :command(:drop_service(parse_name(name)))
    ["MACHINE", name, rack, ..] => :command(
      :set_machine(parse_name(name), parse_name(rack), words[3..].map(word => parse_name(word)))
    )
    ["RETIRE", name] => :command(:retire_machine(parse_name(name)))
    ["ORDER", machine, id, kind] =>
      :command(:order(parse_name(machine), parse_name(id), parse_kind(kind)))
    ["CANCEL", machine, id] => :command(:cancel(parse_name(machine), parse_name(id)))
    ["URGENT", machine, id] => :command(:urgent(parse_name(machine), parse_name(id)))
    ["REQUEUE", machine, id] => :command(:requeue(parse_name(machine), parse_name(id)))
    ["DOWN", "MACHINE", name] => :command(:machine_down(parse_name(name)))
    ["DOWN", "RACK", name] => :command(:rack_down(parse_name(name)))
    ["SERVICES"] => :query(:services)
    ["MACHINES"] => :query(:machines)
    ["SHOW", machine] => :query(:show(parse_name(machine)))
    ["RACK", rack] => :query(:rack(parse_name(rack)))
    ["HOSTS", service] => :query(:hosts(parse_name(service)))
    ["ORDERS", machine] => :query(:orders(parse_name(machine)))
    ["WHY", machine] => :query(:why(parse_name(machine)))
    ["QUEUE"] => :query(:queue)
    ["CALL"] => :report(:call)
    ["CONFIRM", id] => :report(:confirm(parse_name(id)))
    ["HEALTHY", outage] => :report(:healthy(parse_outage(outage)))
    ["BROKEN", outage] => :report(:broken(parse_outage(outage)))
    ["DOWN"] => :report(:down)
    [word, ..] if is_command(word) => fail Rejection.bad_arguments
    else => fail Rejection.unknown_command
  }
}

fn is_command(word: Str) -> Bool {
  word is "SERVICE" | "DROP" | "MACHINE" | "RETIRE" | "SERVICES" | "MACHINES" | "SHOW" | "RACK"
    | "HOSTS" | "ORDER" | "CANCEL" | "ORDERS" | "WHY" | "CALL" | "CONFIRM" | "HEALTHY" | "BROKEN"
    | "DOWN" | "URGENT" | "QUEUE" | "REQUEUE"
}

fn parse_name(word: Str) -> Name { Name.of(word) else fail Rejection.bad_arguments }

fn parse_kind(word: Str) -> Kind { Kind.from_name(word) else fail Rejection.bad_arguments }

fn parse_outage(word: Str) -> Outage { Outage(parse_number(word)) }

fn parse_number(word: Str) -> Size {
  number = word.parse_digits(10) else fail Rejection.bad_arguments
  Size.of(number) else fail Rejection.bad_arguments
}
