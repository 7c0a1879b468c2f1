// The lines that clients and the server send.
import ./keyboard { Keyboard }

pub const max_line_size = 256

pub type Command = | hello

pub table Refusal | message: Str {
  bad_command     | "that isn't a command"
  too_long        | "that line is too long"
  full            | "the server is full"
}

pub fn parse_command(line: [u8]) -> Command? {
  match (try line.utf8()).words().list() {
    ["hello"] => :hello
    else => none
  }
}

pub fn refusal_line(refusal: Refusal) -> Text { "error {refusal.name} {refusal.message}\n" }

pub fn catalog(keyboard: Keyboard) -> Text {
  "piano {keyboard.lowest} {keyboard.highest} {keyboard.strengths}\nok\n"
}
