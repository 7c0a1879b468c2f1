// Handles one connection: it reads each command, and sends the reply.
import net
import tasks
import server/listener
import ./keyboard { Semitones }
import ./library { Library }
import ./protocol { Refusal }
import ./session { Session }

// What every connection is served from. It never changes.
pub data Piano { folder: Path, library: Library, max_shift: Semitones, ahead: Duration }

// A session's tables and its longest reply, when the tables have just doubled. See test/memory.py.
const memory_per_note = 512

pub fn options(piano: Piano) -> listener.Options {
  memory =
    (64 << 10) + 2 * piano.library.piece_size + memory_per_note * piano.library.recordings.size
  listener.Options {
    shutdown_timeout: 4s,
    memory_per_connection: memory,
    limits: tasks.Limits { cpu: :per_slice(10s), memory: 32 << 20 },
  }
}

pub fn handle_connection(edit connection: listener.Connection, piano: Piano) {
  // The connection has one session, which keeps to the operator's options.
  claim Session.new.calls.size <= 1
  claim before Session.new(_, max_shift, ahead) {
    max_shift == piano.max_shift and ahead == piano.ahead
  }

  // Each of its replies is sent once, as it is, before the next command is answered. Nothing else
  // is sent but a refusal.
  claim never uses Session.answer except [reply_to]
  claim never uses network except [listener.Connection.read_line, listener.Connection.send]
  claim before reply_to {
    listener.Connection.send.calls.size == reply_to.calls.size and reply_to never failed
  }

  claim before listener.Connection.send(_, bytes) {
    listener.Connection.send.calls.size + 1 == reply_to.calls.size
      and ((last reply_to returned reply and bytes == reply)
        or any reply_to failed refusal { bytes == protocol.refusal_line(refusal).bytes })
  }

  var session = Session(piano.library, piano.max_shift, piano.ahead)
  loop {
    connection.mark_idle()  // A shutdown doesn't wait for a connection that is between requests.
    line = connection.read_line(protocol.max_line_size)

    // A refusal closes the connection, since the client may be speaking some other protocol.
    reply = reply_to(line, edit session, piano) catch refusal {
      return connection.send(protocol.refusal_line(refusal))
    }

    connection.send(reply)
  }
}

fn reply_to(line: [u8], edit session: Session, piano: Piano) -> List<u8> fails Refusal {
  // The session answers once, and the bytes say what it answered.
  claim Session.answer.calls.size <= 1
  claim if succeeds {
    any Session.answer returned reply {
      match reply {
        :catalog => true
        :lines(lines) => protocol.reads_as(result, lines)
        :piece(note, piece) => protocol.brings(result, note, piece)
      }
    }
  }

  match session.answer(protocol.parse_command(line) else fail :bad_command) {
    :catalog => protocol.catalog(piano.library).into_bytes()
    :lines(lines) => protocol.write_lines(lines).into_bytes()
    :piece(note, piece) => {
      bytes = library.read_piece(piano.folder, note, piece) catch e {
        Log.line("can't send a piece: {e}")
        fail :unreadable
      }

      protocol.piece_message(note, piece, bytes)
    }
  }
}

pub fn send_goodbye(socket: net.Conn, reason: listener.EndReason) {
  refusal: Refusal = match reason {
    :full => :full
    :too_long => :too_long
    :draining | :idle | :stopped(_) | :closed | :aborted => return
  }

  _ = Net.write(socket, protocol.refusal_line(refusal))
}
