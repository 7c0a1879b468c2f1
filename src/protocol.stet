// The lines that clients and the server send.
import ./keyboard { Keyboard, Note }
import ./library { Library }

pub const max_line_size = 256

pub type Command = | hello

pub table Refusal | message: Str {
  bad_command     | "that isn't a command"
  too_long        | "that line is too long"
  full            | "the server is full"
}

pub fn parse_command(line: [u8]) -> Command? {
  match (try line.utf8()).words().list() {
    ["hello"] => :hello
    else => none
  }
}

pub fn refusal_line(refusal: Refusal) -> Text { "error {refusal.name} {refusal.message}\n" }

fn words(note: Note) -> Text { "{note.key} {note.strength}" }

pub fn catalog(library: Library) -> Text {
  Keyboard { lowest, highest, strengths } = library.keyboard
  var lines = "piano {lowest} {highest} {strengths} {library.piece_size}\n"
  for note, recording in library.recordings {
    lines.add("recording {words(note)} {recording.size()} {recording.beginning_size()}\n")
  }

  lines + "ok\n"
}
