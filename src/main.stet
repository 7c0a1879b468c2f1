import cli
import net
import tasks
import server/listener
import ./keyboard { Semitones }
import ./library
import ./talk

type PlayingTime = Duration where it > 0s, "has to be more than 0s"

// Sends a sampled piano in an order that makes it playable early.
data Options is cli.Cli {
  listen: net.Address,  // where clients connect
  piano: cli.File,  // the folder of recordings, each named KEY-STRENGTH.wav
  max_shift: Semitones = 3,  // how many semitones a stand-in may be shifted
  beginning: PlayingTime = 500ms,  // how much of a recording's sound makes it playable
  piece_bytes: library.PieceSize = 65_536,  // the size of each checked piece
  ahead: PlayingTime = 1s,  // how far ahead of its playing a held note's sound is sent
}

// The exit code is 2 for a bad option, and 1 for any other failure.
fn main() {
  // Every client gets the pitch limit and the `--ahead` that the operator set.
  claim before talk.handle_connection(_, piano) {
    any cli.read<Options> returned options {
      piano.max_shift == options.max_shift and piano.ahead == options.ahead
    }
  }

  options = cli.read<Options>("piano-server")
  address = options.listen
  folder = options.piano.path()
  piano = talk.Piano {
    folder,
    library: library.load(folder, options.piece_bytes, options.beginning),
    max_shift: options.max_shift,
    ahead: options.ahead,
  }

  has_listened = listener.serve(
    address.host,
    address.port,
    talk.options(piano),
    port => Console.line("listening on {address.line_with_port(port)}"),
    connection => talk.handle_connection(edit connection, piano),
    talk.send_goodbye,
  )
  if not has_listened { tasks.quit(1) }
}
