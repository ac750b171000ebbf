// The rooms whose games are kept with nobody connected, and how long each has waited.
import shared_state { KeyQueue, Table, Visitor }
import ./game { Name }

const max_wait = 30m
const max_waiting_rooms = 1000

// The queue finds the longest wait without a search, and the table gives a room's time.
pub type WaitingRooms {
  longest_first: KeyQueue<Name> = KeyQueue(),
  began: Table<Name, MonotonicTime> = Table(),
}
  // They always have the same rooms.
  claim every room: Name { @longest_first.has(room) == (@began.get(room) is not none) }

pub fn WaitingRooms.new() -> WaitingRooms { WaitingRooms {} }

pub fn WaitingRooms.visit(edit self, edit visitor: Visitor) {
  @longest_first.visit(edit visitor)
  @began.visit(edit visitor)
}

pub fn WaitingRooms.begin_wait(edit self, room: Name, now: MonotonicTime) {
  @longest_first.push_back(room)
  @began.put(room, now)
}

// This does nothing if the room isn't waiting.
pub fn WaitingRooms.end_wait(edit self, room: Name) {
  @longest_first.remove(room)
  @began.remove(room)
}

pub fn WaitingRooms.is_overdue(self, room: Name, now: MonotonicTime) -> Bool {
  @began.get(room) is some(began) and now - began >= max_wait
}

pub fn WaitingRooms.is_full(self) -> Bool { @longest_first.size() >= max_waiting_rooms }

// The room that has waited longest.
pub fn WaitingRooms.longest(self) -> Name? { @longest_first.first() }
