// What each session has yet to be sent. Any connection may add to an outbox, and the session's own
// task empties it. A session is known here by its number.
import shared_state { Table, Tx, Visitor }
import tasks

pub const max_outbox_size = 64 << 10  // A player who falls further behind is disconnected.

const output_added = tasks.Notify.new()

// If `is_last` is set, the connection ends after this text.
pub data Outbox { text: Text = "", is_last: Bool = false }

pub type Outboxes { by_session: Table<Int, Outbox> = Table() }

pub fn Outboxes.new() -> Outboxes { Outboxes {} }

pub fn Outboxes.visit(edit self, edit visitor: Visitor) { @by_session.visit(edit visitor) }

// This is woken whenever the session's outbox grows.
pub fn doorbell(session: Int) -> tasks.Notify { output_added.derive(session) }

pub fn Outboxes.add(edit self, session: Int) { @by_session.put(session, Outbox {}) }

pub fn Outboxes.remove(edit self, session: Int) { @by_session.remove(session) }

pub fn Outboxes.has_output(self, session: Int) -> Bool { @by_session.at(session).text != "" }

pub fn Outboxes.take_output(edit self, session: Int) -> Outbox {
  replace(edit @by_session.at_to_edit(session), Outbox {})
}

pub fn Outboxes.tell(edit self, edit tx: Tx, session: Int, text: Str) {
  edit outbox = @by_session.at_to_edit(session)
  if outbox.is_last { return }
  if outbox.text.size + text.size > max_outbox_size {
    return @close_connection(edit tx, session, "You fell too far behind. Goodbye.\n")
  }

  outbox.text.add(text)
  tx.wake_all(doorbell(session))
}

// Has the session's connection close, after what's waiting and this goodbye.
pub fn Outboxes.close_connection(edit self, edit tx: Tx, session: Int, goodbye: Str) {
  edit outbox = @by_session.at_to_edit(session)
  if outbox.is_last { return }
  outbox.text.add(goodbye)
  outbox.is_last = true
  tx.wake_all(doorbell(session))
}
