// The state that all connections share. It takes each session's commands to its room, and the
// room's notices to the outboxes. A change runs on a draft, so if it fails or panics, the club
// stays as it was.
import shared_state { SharedState, Table, Tx, Visitor }
import tasks
import ./command { Action }
import ./deck
import ./game { Name }
import ./outboxes { Outbox, Outboxes }
import ./refusal { Refusal }
import ./room { Notice, Room }
import ./seat_code
import ./waiting_rooms { WaitingRooms }

pub data Member { room: Name, name: Name }

// One connection's stay in a room. No two have the same number, even if they're for one member.
pub type Session { member: Member, number: Int }

// Why a session ends.
pub type Exit = quit | cut_off

pub shared port Shared = SharedState<Club>

// A room either has a person connected, or is waiting for one who is away. The listener's limit on
// connections bounds the first kind, and `WaitingRooms.is_full` the second.
pub type Club {
  rooms: Table<Name, Room> = Table(),
  waiting: WaitingRooms = WaitingRooms(),
  sessions: Table<Member, Session> = Table(),  // the one that speaks for each connected member
  outboxes: Outboxes = Outboxes(),
  sessions_begun: Int = 0,
}
  // No command ever finds a room waiting for a computer, so none is skipped or holds up a game.
  claim every name: Name {
    if @rooms.get(name) is some(place) { not place.waits_for_computer() }
  }

fn Club.visit_tables(edit self, edit visitor: Visitor) {
  @rooms.visit(edit visitor)
  @waiting.visit(edit visitor)
  @sessions.visit(edit visitor)
  @outboxes.visit(edit visitor)
}

pub fn new() -> SharedState<Club> { shared_state.new(Club {}, Club.visit_tables) }

// This is woken whenever the session's outbox grows.
pub fn Session.doorbell(self) -> tasks.Notify { outboxes.doorbell(@number) }

pub fn Club.join(edit self, edit tx: Tx, member: Member) -> Session fails Refusal {
  @remove_if_overdue(member.room)
  notices = @rooms.get_or_insert(member.room, Room(member.room)).join(member.name)
  session = @begin_session(member)
  @deliver(edit tx, member.room, notices)
  session
}

pub fn Club.rejoin(edit self, edit tx: Tx, typed_room: Str, typed_name: Str, code: Str) -> Session
    fails Refusal {
  room_name = Name.of(typed_room) else fail Refusal.no_seat
  @remove_if_overdue(room_name)
  edit place = @rooms.get_to_edit(room_name) else fail Refusal.no_seat
  (name, notices) = place.rejoin(typed_name, code)
  @waiting.end_wait(room_name)
  member = Member { room: room_name, name }
  if @sessions.get(member) is some(earlier) {
    @outboxes.close_connection(
      edit tx,
      earlier.number,
      "Your seat has moved to another connection. Goodbye.\n",
    )
  }

  session = @begin_session(member)
  @deliver(edit tx, room_name, notices)
  session
}

fn Club.begin_session(edit self, member: Member) -> Session {
  session = Session { member, number: @sessions_begun }
  @sessions_begun += 1
  @sessions.put(member, session)
  @outboxes.add(session.number)
  session
}

// Returns whether the session still spoke for its member.
fn Club.end_session(edit self, session: Session) -> Bool {
  claim result == (old self).is_current(session)
  claim identical(@rooms, old @rooms) and identical(@waiting, old @waiting)
  claim result or identical(@sessions, old @sessions)

  @outboxes.remove(session.number)
  if not @is_current(session) { return false }
  @sessions.remove(session.member)
  true
}

// A session whose seat has moved lasts until its connection closes, but can't touch the room.
fn Club.is_current(self, session: Session) -> Bool { @sessions.get(session.member) == session }

// This is safe to repeat. A connection's cleanup runs after a `quit` too, and again if it was
// interrupted.
pub fn Club.leave(edit self, edit tx: Tx, session: Session, exit: Exit) {
  claim if not (old self).is_current(session) {
    identical(@rooms, old @rooms) and identical(@sessions, old @sessions)
  }

  // A cut changes only who is away, even if it ends the last connection. That a room with a
  // connection isn't already in line to go is only tested.
  claim if exit is :cut_off
      and (old self).is_current(session)
      and (old @rooms).get(session.member.room) is some(before)
      and before.is_playing()
      and (old @waiting).longest() != session.member.room {
    @rooms.get(session.member.room) is some(after) and any now: MonotonicTime {
      room.differs_only_in_absence(before, after, session.member.name, now)
    }
  }

  if not @end_session(session) { return }

  member = session.member
  edit place = @rooms.at_to_edit(member.room)
  now = Clock.monotonic()
  notices = see_off(edit place, member.name, exit, now)
  match fate_of(place) {
    :stays_open => @deliver(edit tx, member.room, notices)
    :waits => @begin_wait(member.room, now)
    :goes => @rooms.remove(member.room)
  }
}

// Tells the room that its player has gone, and plays for any computers that this gives the turn.
fn see_off(edit place: Room, name: Name, exit: Exit, now: MonotonicTime) -> List<Notice> {
  claim if place.has_people() { not place.waits_for_computer() }
  claim if exit is :cut_off and (old place).is_playing() and not (old place).waits_for_computer() {
    place.has_people() and room.differs_only_in_absence(old place, place, name, now)
  }

  // allow(slow-guard): The room checks that the player is in it, among four names at most.
  notices = match exit {
    :quit => place.leave(name, now)
    :cut_off => place.cut_off(name, now)
  }

  // Computers don't play on by themselves.
  if place.has_people() { notices + place.play_computers(now) } else { notices }
}

type Fate = stays_open | waits | goes

// Ask this after the computers have moved. If they end the game, whoever is away leaves the room.
fn fate_of(place: Room) -> Fate {
  claim (result is :goes) == not place.has_people()

  if not place.has_people() { return :goes }
  if place.connected().is_empty() { :waits } else { :stays_open }
}

fn Club.begin_wait(edit self, room_name: Name, now: MonotonicTime) {
  claim if (old @waiting).longest() != room_name {
    identical(@rooms.get(room_name), (old @rooms).get(room_name))
  }

  if @waiting.is_full() and @waiting.longest() is some(longest) { @remove_room(longest) }
  @waiting.begin_wait(room_name, now)
}

fn Club.remove_room(edit self, room_name: Name) {
  @waiting.end_wait(room_name)
  @rooms.remove(room_name)
}

// Call this before letting anyone into a room. It stands in for a timer, since nothing else can
// reach a room with nobody connected, and overdue rooms are the first to go when space is needed.
fn Club.remove_if_overdue(edit self, room_name: Name) {
  if @waiting.is_overdue(room_name, Clock.monotonic()) { @remove_room(room_name) }
}

pub fn Club.act(edit self, edit tx: Tx, session: Session, action: Action) fails Refusal {
  claim if not (old self).is_current(session) { identical(self, old self) }

  if not @is_current(session) { return }

  member = session.member
  edit place = @rooms.at_to_edit(member.room)
  now = Clock.monotonic()

  // allow(slow-guard): The room checks that the player is in it, among four names at most.
  notices = match action {
    :invite(name, level) => place.invite(name, level)
    :dismiss(name) => place.dismiss_computer(name)
    :start => place.start(deck.shuffled(), place.names.map(_ => seat_code.random()), now)
    :skip => place.skip(member.name, now)
    :show => place.show(member.name)
    :hint => place.hint(member.name)
    :play(move) => place.play(member.name, move, now)
    :preview(move) => place.preview(member.name, move)
  }

  moves = place.play_computers(now)
  @deliver(edit tx, member.room, notices + moves)
}

pub fn Club.has_output(self, session: Session) -> Bool { @outboxes.has_output(session.number) }

pub fn Club.take_outbox(edit self, session: Session) -> Outbox {
  @outboxes.take_output(session.number)
}

pub fn Club.tell(edit self, edit tx: Tx, session: Session, text: Str) {
  @outboxes.tell(edit tx, session.number, text)
}

fn Club.deliver(edit self, edit tx: Tx, room_name: Name, notices: [Notice]) {
  claim identical(@rooms, old @rooms)

  for notice in notices {
    @tell(edit tx, @sessions.at(Member { room: room_name, name: notice.to }), notice.text)
  }
}
