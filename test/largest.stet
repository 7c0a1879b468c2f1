// Runs the built server at its limits: every key at every strength, the widest shift and the
// largest pieces. A crowd of clients starts, and then one downloads everything with
// every voice held, and its own 25 keys first.
import codec
import exec
import io
import net
import settings
import sha256
import server/listener { Connection }

const notes = 128 * 127
const piece_size = 1 << 20

// Key 127 at strength 64 is the whole spread, and the only long recording.
fn wav_file(key: Int, strength: Int) -> List<u8> {
  sound = "{key}/{strength}".repeat(if (key, strength) == (127, 64) { piece_size } else { 2 })
  concat([
    "RIFF",
    u32(36 + sound.size).le_bytes(),
    "WAVEfmt ",
    [16, 0, 0, 0, 1, 0, 1, 0, 100, 0, 0, 0, 100, 0, 0, 0, 1, 0, 8, 0],
    "data",
    u32(sound.size).le_bytes(),
    sound,
  ])
}

fn read_line(edit connection: Connection) -> Text { connection.read_line(256).utf8_lossy() }

// Every key plays the long recording, twice. Its first piece outlasts the clock only for the 23
// keys that are shifted furthest down, so the other voices are cut, and are then held again.
fn hold_every_voice(edit connection: Connection) {
  holds = List.filled_by(256, voice => "hold {voice} {voice % 128} 1 127 64 0\n").join("")
  connection.send(holds + "time 4294967295\n" + holds)
}

fn download(socket: net.Conn) {
  var connection = listener.wrap_outgoing(socket.id(), 60s)
  var listed = 0, cuts = 0, inside = 0, map = Map<(Int, Int), (Int, Int)>()
  connection.send("hello\nkeys 48 72\nstart\nnext\n")
  loop {
    line = read_line(edit connection)
    numbers = line.words().filter_map(word => word.to_int())
    match (line.cut(' ').0, numbers[..]) {
      ("recording", _) => listed += 1
      ("map", [key, strength, from_key, from_strength]) =>
        map[(key, strength)] = (from_key, from_strength)
      ("piece", [key, strength, offset, size]) => {
        if 48 <= key <= 72 {
          inside += 1
        } else if (key, strength) != (127, 64) and inside != 25 * 127 {
          panic("a piece outside the range didn't wait")
        }

        file = wav_file(key, strength)
        if connection.read_exact(size) != file[offset..offset + size] { panic("a piece is wrong") }
        digest = codec.hex(sha256.sha256(file[..offset + size]))
        connection.send("got {key} {strength} {offset + size} {digest}\n")
        if (key, strength, offset) == (127, 64, 0) { hold_every_voice(edit connection) }
        connection.send("play {key} {strength}\nnext\n")
      }
      ("cut", [_]) => cuts += 1
      ("piano" | "ok" | "playable", _) => {}
      ("complete", []) => break
      else => panic("the server sent an unexpected line")
    }
  }

  if cuts != 2 * (128 - 23) { panic("the wrong number of voices were cut") }
  if listed != notes or map.count((note, source) => note == source) != notes {
    panic("not every note plays its own recording")
  }
}

fn main() {
  program = Env.get("PROGRAM") else panic("PROGRAM isn't set")
  port = settings.port("PORT") else panic("PORT isn't set")
  io.make_folders("piano")
  for key in 0..=127 {
    for strength in 1..=127 {
      io.save("piano/{key}-{strength}.wav", wav_file(key, strength), durable: false)
    }
  }

  command = exec.any_program(program, [
    "--listen",
    "127.0.0.1:{port}",
    "--piano=piano",
    "--max-shift=127",
    "--piece-bytes={piece_size}",
  ])
  :started(server) = exec.start(command, exec.Start { output: :pipe, error: :inherit })
    else panic("the server didn't start")
  if Exec.stream(server, :output)?.next() is none { panic("the server didn't start") }

  // These leave their first piece unread, which mustn't hold up the download.
  var crowd = List<net.Conn>()
  for _ in 0..100 { crowd.push(net.connect("127.0.0.1", port)) }
  for socket in crowd { socket.add("start\nnext\n".bytes) }
  for socket in crowd {
    var connection = listener.wrap_outgoing(socket.id(), 60s)
    if read_line(edit connection) != "ok"
        or read_line(edit connection) != "piece 127 64 0 {piece_size}" {
      panic("a client in the crowd wasn't served")
    }
  }

  download(net.connect("127.0.0.1", port))
  crowd.clear()
  if exec.stop(server, :term, 10s) is not :exited(0) { panic("the server didn't stop cleanly") }
}
