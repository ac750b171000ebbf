// Handles one connection. Only its own task writes to a socket, so a slow player delays nobody.
import net
import shared_state
import tasks
import server/listener
import ./club { Exit, Member, Session, Shared }
import ./command
import ./outboxes { Outbox }
import ./refusal { Refusal }
import ./screen
import ./sheet

const max_line_size = 256
const greeting = "Welcome to Walk the Bass. Type join ROOM NAME to sit down, or rules, or help.\n"

pub const options: listener.Options = listener.Options {
  idle_timeout: 1h,
  shutdown_timeout: 4s,
  files_per_connection: 0,
  memory_per_connection: 160 << 10,  // a full outbox, and another that's being sent
  limits: tasks.Limits { cpu: :per_slice(10s), memory: 2 << 20 },
}

// However the connection ends, even in a panic, dropping this tells its player's room.
unique type Presence { session: Session } cleanup leave(session, :cut_off)

fn leave(session: Session, exit: Exit) {
  shared_state.change(Shared, (state, tx) => state.leave(edit tx, session, exit))
}

pub fn handle_connection(edit connection: listener.Connection) {
  connection.send(greeting)
  var presence: Presence? = none
  loop {
    joined = presence?.session
    line = next_line(edit connection, joined) else return
    {
      match command.parse(line.utf8_lossy()) {
        :nothing => {}
        :help => reply(edit connection, joined, command.help_text)
        :rules => reply(edit connection, joined, screen.rules + sheet.legend)
        :quit => {
          session = joined else return connection.send("Goodbye.\n")

          // Nothing waits until the player has left, so they hear all that happened before then.
          unsent = take_outbox(session)
          leave(session, :quit)
          presence = none
          return connection.send(
            if unsent.is_last { unsent.text } else { "{unsent.text}Goodbye.\n" }
          )
        }
        :join(room, name) => {
          if joined is not none { fail Refusal.already_joined }
          member = Member { room, name }
          session = shared_state.change(Shared, (state, tx) => state.join(edit tx, member))
          presence = Presence { session }
        }
        :rejoin(room, name, code) => {
          if joined is not none { fail Refusal.already_joined }
          session =
            shared_state.change(Shared, (state, tx) => state.rejoin(edit tx, room, name, code))
          presence = Presence { session }
        }
        :act(action) => {
          session = joined else fail Refusal.not_joined
          shared_state.change(Shared, (state, tx) => state.act(edit tx, session, action))
        }
      }
    } catch Refusal(reason) {
      reply(edit connection, joined, reason.reply())
    }
  }
}

// A member's reply goes through their outbox, so that it can't overtake earlier news of their room.
fn reply(edit connection: listener.Connection, joined: Session?, text: Str) {
  session = joined else return connection.send(text)
  shared_state.change(Shared, (state, tx) => state.tell(edit tx, session, text))
}

fn take_outbox(session: Session) -> Outbox {
  shared_state.change(Shared, (state, _) => state.take_outbox(session))
}

// Like `read_line`, but refuses any line that's too long. It drops such a line a piece at a time,
// since the room's news would have to wait for `Connection.skip_line`.
fn next_line(edit connection: listener.Connection, joined: Session?) -> List<u8>? {
  var is_refused = false
  loop {
    line = read_line(edit connection, joined) catch :too_long {
      if not is_refused {
        reply(edit connection, joined, Refusal.line_too_long.reply())
      }

      is_refused = true
      connection.skip(connection.buffered().find_or_end('\n'))
      continue
    }

    if not is_refused or line is none { return line }
    is_refused = false  // That was the long line's last piece.
  }
}

// Waits for a line, and meanwhile passes on what happens in the member's room. Returns none if
// they have fallen too far behind to go on, or their seat has moved.
fn read_line(edit connection: listener.Connection, joined: Session?) -> List<u8>? {
  session = joined else {
    connection.mark_idle()
    return connection.read_line(max_line_size)
  }

  loop {
    outbox = take_outbox(session)
    connection.send(outbox.text)
    if outbox.is_last { return none }

    connection.mark_idle()
    line = connection.read_line_or(
      max_line_size,
      session.doorbell(),
      () => shared_state.read(Shared, state => state.has_output(session)),
    )
    if line is not none { return line }
  }
}

// The listener calls this whenever a connection ends, unless handle_connection returned normally.
pub fn send_goodbye(socket: net.Conn, reason: listener.EndReason) {
  goodbye = match reason {
    :full => "The server is full. Try again later.\n"
    :draining => "The server is closing. Goodbye.\n"
    :idle => "You've been silent for an hour. Goodbye.\n"
    :stopped(_) | :too_long | :closed | :aborted => return
  }

  _ = Net.write(socket, goodbye)
}
