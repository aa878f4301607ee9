// Parses a line into a request. README.md lists the commands.
import ./names { Name }
import ./rejection { Rejection }

pub type Request = query(Query) | command(Command)

pub type Query = | services

pub type Command = | set_service(name: Name, required: Size)

pub fn parse(line: [u8]) -> Request {
  text = line.utf8() else fail Rejection.unknown_command
  match text.words().list()[..] {
    ["SERVICE", name, required] => :command(:set_service(parse_name(name), parse_number(required)))
    ["SERVICES"] => :query(:services)
    [word, ..] if is_command(word) => fail Rejection.bad_arguments
    else => fail Rejection.unknown_command
  }
}

fn is_command(word: Str) -> Bool { word is "SERVICE" | "SERVICES" }

fn parse_name(word: Str) -> Name { Name.of(word) else fail Rejection.bad_arguments }

fn parse_number(word: Str) -> Size {
  number = word.parse_digits(10) else fail Rejection.bad_arguments
  Size.of(number) else fail Rejection.bad_arguments
}
