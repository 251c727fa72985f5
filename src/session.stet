// Handles one connection: it passes each line to the lobby, and sends what's in the client's
// outbox.
import net
import shared_state
import tasks
import server/listener
import ./command
import ./lobby { Shared }
import ./outbox { Outbox }
import ./refusal { Refusal }
import ./room { ClientId }

const max_line_size = 256
const max_silence = 1h

// If talk could fill a socket, the next write would wait, and might time out. This leaves space for
// a few screens of news even in one that holds 32 KB.
const max_talk_backlog = 16 << 10
const max_talk_wait = 250ms  // The client's own lines aren't read meanwhile.

// The listener takes only as many connections as it has this much memory for. It allows for a full
// outbox, and 64 KB for the connection's task and buffers.
const memory_per_connection = outbox.max_size + (64 << 10)

const greeting: Str = "Room to Breathe, a race under pack ice. Type join ROOM NAME, or help.\n"

pub const options: listener.Options = listener.Options {
  max_connections: 1000,
  idle_timeout: max_silence,
  shutdown_timeout: 4s,
  files_per_connection: 0,
  memory_per_connection,
  limits: tasks.Limits { cpu: :per_slice(10s), memory: 4 << 20 },
}

// However the connection ends, even in a panic, its Session is dropped, and that runs the cleanup.
unique type Session { client: ClientId } cleanup disconnect(client)

fn disconnect(client: ClientId) {
  shared_state.change(Shared, (state, tx) => state.disconnect(edit tx, client))
}

pub fn handle_connection(edit connection: listener.Connection) {
  session = Session { client: shared_state.change(Shared, (state, _) => state.connect()) }
  connection.send(greeting)
  var is_overlong = false  // Whether the start of the line that's arriving has been dropped.
  loop {
    outbox = shared_state.change(Shared, (state, _) => state.take_outbox(session.client))
    send_outbox(edit connection, outbox)
    if outbox.is_last { return }

    connection.mark_idle()  // A shutdown doesn't wait for a connection that is between commands.
    line = (next_line(edit connection, session.client) catch :too_long {
      // skip_line would wait for the rest of it, and not notice a race beginning or ending.
      connection.skip(connection.buffered().find_or_end('\n'))
      is_overlong = true
      continue
    }) else continue

    if replace(edit is_overlong, false) {
      refuse(session.client, :line_too_long)
    } else if not line.trim().is_empty() {
      run_line(session.client, line) catch refusal { refuse(session.client, refusal) }
    }
  }
}

fn send_outbox(edit connection: listener.Connection, outbox: Outbox) {
  deadline = Clock.monotonic() + max_talk_wait
  for piece in outbox.pieces {
    if piece.kind is :news or wait_to_catch_up(edit connection, piece.text.size, deadline) {
      connection.send(piece.text)
    }
  }
}

// Returns false if the client is still too far behind for this much talk at the deadline.
fn wait_to_catch_up(
  edit connection: listener.Connection,
  size: Size,
  deadline: MonotonicTime,
) -> Bool {
  connection.flush()  // The system can't count what the listener holds back.
  while Net.unacked_bytes(connection.socket) > max_talk_backlog - size {
    if Clock.monotonic() >= deadline or tasks.sleep(10ms) is not :woke { return false }
  }

  true
}

// The listener counts silence from the client's last input, and that count can't be restarted. So
// it's turned off until a whole hour has passed with no race on in the client's room.
fn next_line(edit connection: listener.Connection, client: ClientId) -> List<u8>? {
  now = Clock.monotonic()
  last_raced = shared_state.read(Shared, state => state.last_raced(client, now))
  if last_raced is some(then) and now - then < max_silence {
    connection.idle_timeout = forever
    return tasks.limit_waits(
      max_silence - (now - then),
      () => read_line(edit connection, client),
    ) catch :idle {
      none
    }
  }

  connection.idle_timeout = max_silence
  read_line(edit connection, client)
}

// Returns none if there's output to send first.
fn read_line(edit connection: listener.Connection, client: ClientId) -> List<u8>? {
  connection.read_line_or(
    max_line_size,
    lobby.output_signal(client),
    () => shared_state.read(Shared, state => state.has_output(client)),
  )
}

fn run_line(client: ClientId, line: [u8]) fails Refusal {
  request = command.parse(line)
  shared_state.change(Shared, (state, tx) => state.run(edit tx, client, request))
}

// People mistype, so the connection stays open.
fn refuse(client: ClientId, refusal: Refusal) {
  shared_state.change(Shared, (state, tx) => state.tell(edit tx, client, "No: {refusal.message}\n"))
}

// The listener calls this whenever a connection ends, unless handle_connection returned normally.
pub fn send_goodbye(socket: net.Conn, reason: listener.EndReason) {
  match reason {
    :full => _ = Net.write(socket, "The server is full. Try again later.\n")
    :draining => _ = Net.write(socket, "The server is stopping. Goodbye.\n")
    :idle => _ = Net.write(socket, "You've been silent too long. Goodbye.\n")
    :too_long | :stopped(_) | :closed | :aborted => {}
  }
}
