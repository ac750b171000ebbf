import ./printed { code_in }

// All that a connection can do. A test that needs some of these often draws a narrower type.
type Step =
  | join(Who)
  | rejoin(Who)
  | leave(Who, Exit)
  | invite(Who, Who, game.Level)
  | dismiss(Who, Who)
  | start(Who)
  | show(Who)
  | skip(Who)
  | hint(Who)
  | play(Who, Int)

type Who = Int where 0 <= it < 7
type Regular = Who where it < 3  // one of room blue's first three people

// The steps by which the regulars lose their connections and turns.
type Absence = Step where it.who() < 3 and it is :leave(_, :cut_off) | :rejoin(_) | :skip(_)

// The steps by which their games end, and they come and go in between. See `Club.turn_over`.
type Turnover = Step
  where it.who() < 3 and it is :join(_) | :rejoin(_) | :leave(_, _) | :start(_) | :play(_, _)

fn member(who: Who) -> Member {
  Member { room: if who < 5 { "blue" } else { "red" }, name: "p{who % 5}" }
}

fn Step.who(self) -> Who {
  match self {
    :join(who) | :rejoin(who) | :leave(who, _) => who
    :invite(who, _, _) | :dismiss(who, _) => who
    :start(who) | :show(who) | :skip(who) | :hint(who) | :play(who, _) => who
  }
}

fn Club.take_step(edit self, step: Step) fails Refusal {
  var tx = Tx.for_test()
  (who, action) = match step {
    :join(who) => {
      _ = @join(edit tx, member(who))
      return
    }
    :rejoin(who) => {
      @remove_if_overdue(member(who).room)
      return @rejoin_with(who, @code_of(who) else return)
    }
    :leave(who, exit) => return @leave(edit tx, @sessions.get(member(who)) else return, exit)
    :invite(who, guest, level) => (who, Action.invite(member(guest).name, level))
    :dismiss(who, guest) => (who, Action.dismiss(member(guest).name))
    :start(who) => (who, Action.start)
    :show(who) => (who, Action.show)
    :skip(who) => (who, Action.skip)
    :hint(who) => (who, Action.hint)
    :play(who, note) => (who, Action.play(game.Move { note: note.floor_mod(12) }))
  }

  if @sessions.get(member(who)) is some(session) { @act(edit tx, session, action) }
}

fn Club.code_of(self, who: Who) -> Text? {
  place = try @rooms.get(member(who).room)
  if not place.names.has(member(who).name) or place.computers.has(member(who).name) { return none }
  shown = @own_view(who) catch _ { return none }
  code_in(try code_lines(shown).first(), member(who).room, member(who).name)
}

// Any connection that had the seat then tries everything, and closes.
fn Club.rejoin_with(edit self, who: Who, code: Str) {
  var tx = Tx.for_test()
  earlier = copy @sessions.get(member(who))
  _ = @rejoin(edit tx, member(who).room, member(who).name, code) catch _ { panic("it was refused") }
  stale = earlier else return
  before = copy @rooms.at(member(who).room)
  plays = List.filled_by(12, note => Action.play(game.Move { note }))
  for action in plays + [:invite("max", :full), :dismiss("max"), :start, :show, :skip, :hint] {
    @act(edit tx, stale, action) catch _ { panic("the room heard it") }
  }

  farewell = @take_outbox(stale)
  expect farewell.is_last
    and farewell.text.ends_with("Your seat has moved to another connection. Goodbye.\n")
  for exit in Exit.all { @leave(edit tx, stale, exit) }
  expect @rooms.at(member(who).room) == before
}

test "no order of comings and goings panics, or leaves anything behind" (
  steps: List<Step>,
  exit: Exit,
) {
  var state = Club {}
  for who in 0..3 { state.take_step(:join(who)) }
  for step in steps {
    state.take_step(step) catch _ {}
  }

  for who in 0..7 { state.take_step(:leave(who, exit)) }
  expect state.sessions.is_empty() and outboxes.count(state.outboxes) == 0
  state.expect_rooms_to_go()
}

// Nobody is connected, so any room that's left is waiting for a person, and goes in 30 minutes.
fn Club.expect_rooms_to_go(edit self) {
  expect not @rooms.any((_, place) => not place.is_playing() or not place.has_people())
  _ = tasks.sleep(30m)
  for name in @rooms.keys() { @remove_if_overdue(name) }
  expect @rooms.is_empty() and waiting_rooms.names(@waiting).is_empty()
}

test "a room's sessions are those of its connected names, and it has one or waits" (
  steps: List<Step>,
) {
  var state = Club {}
  opening: List<Step> = [:join(0), :join(1), :join(2), :start(0), :rejoin(0), :leave(1, :cut_off)]
  for step in opening + steps {
    state.take_step(step) catch _ {}
    waiting = waiting_rooms.names(state.waiting)
    for who in 0..7 {
      connected = state.rooms.get(member(who).room)?.connected()
      expect waiting.has(member(who).room) == (connected?.is_empty() == true)
      expect state.sessions.has(member(who)) == (connected?.has(member(who).name) == true)
    }

    expect outboxes.count(state.outboxes) == state.sessions.size()
  }
}

test "a player who never reads is cut off, and the others go on" {
  var state = Club {}, tx = Tx.for_test()
  silent = state.join(edit tx, Member { room: "blue", name: "ann" })
  for _ in 0..2000 {
    session = state.join(edit tx, Member { room: "blue", name: "bob" })
    expect state.take_outbox(session) == Outbox { text: "bob joins. In the room: ann, bob.\n" }
    state.leave(edit tx, session, :quit)
  }

  outbox = state.take_outbox(silent)
  expect outbox.is_last and outbox.text.ends_with("\nYou fell too far behind. Goodbye.\n")
  expect outbox.text.size < outboxes.max_outbox_size + 100
}

test "a player who falls too far behind in a game is away, and can come back" {
  var state = Club {}, tx = Tx.for_test()
  for step in [Step.join(0), :join(1), :start(0)] { state.take_step(step) }
  for _ in 0..1000 { state.take_step(:show(1)) }
  slow = copy state.sessions.at(member(1))
  expect state.take_outbox(slow).is_last
  state.leave(edit tx, slow, :cut_off)
  state.take_step(:rejoin(1))
  expect state.take_outbox(state.sessions.at(member(0))).text
    .ends_with("p1 is away.\np1 is back.\n")
}

// What the member's room would show them now.
fn Club.own_view(self, who: Who) -> Text {
  @rooms.at(member(who).room).show(member(who).name)[0].text
}

// The cards in a text that has a player's view.
fn hand_lines(text: Str) -> List<Text> {
  text.lines()
    .filter(line => line.starts_with("Your notes") or line.starts_with("Your chords"))
    .map(line => copy line)
}

fn code_lines(text: Str) -> List<Text> {
  text.lines().filter(line => line.contains(" rejoin ")).map(line => copy line)
}

// Both rooms have players named p0 and p1.
test "a member is sent no hand or code but their own, and nothing from another room" (
  steps: List<Step>,
) {
  var state = Club {}
  opening: List<Step> = [:join(0), :join(1), :join(2), :join(5), :join(6), :start(0), :start(5)]
  for step in opening + steps {
    state.take_step(step) catch _ {}
    for who in 0..7 {
      session = state.sessions.get(member(who)) else continue
      text = state.take_outbox(session).text
      if member(who).room != member(step.who()).room { expect text == "" }
      if step is :show(asker) and asker != who { expect text == "" }
      if step is :hint(asker) and asker != who {
        expect text == "" or text == "{member(asker).name} takes a hint.\n"
      }

      shown = hand_lines(text)
      if not shown.is_empty() {
        own = hand_lines(state.own_view(who))
        expect shown.chunks(2).all(hand => hand == own)
      }

      codes = code_lines(text)
      if not codes.is_empty() { expect codes == code_lines(state.own_view(who)) }
    }
  }
}

// Has each person play every note there is, so that the game moves on.
fn Club.play_round(edit self) {
  for who in 0..5 {
    for note in 0..12 {
      @take_step(:play(who, note)) catch _ {}
    }
  }
}

// After each step, the round is played if it says so, and two minutes pass.
test "whatever people do, no room waits for a computer or is kept open by one" (
  steps: List<(Step, Bool)>,
) {
  var state = Club {}
  for step in [Step.join(0), :invite(0, 2, :full), :join(1), :invite(1, 3, :easy), :start(0)] {
    state.take_step(step)
  }

  for (step, plays_round) in steps {
    state.take_step(step) catch _ {}
    state.expect_no_wait()
    if plays_round { state.play_round() }
    state.expect_no_wait()
    _ = tasks.sleep(2m)
  }

  for who in 0..7 { state.take_step(:leave(who, :cut_off)) }
  state.expect_rooms_to_go()
}

fn Club.expect_no_wait(edit self) {
  for who in 0..7 {
    session = copy @sessions.get(member(who)) else continue
    _ = @take_outbox(session)
    shown = @own_view(who) catch _ { continue }
    for name in @rooms.at(member(who).room).computers.keys() {
      expect not shown.contains("Waiting for {name}.")
    }
  }
}

// How long nothing happens before a step. These add up to a limit, and to just short of it.
type Pause = instant | moment | nearly_all | all_of_it

fn Pause.sleep(self, limit: Duration) {
  _ = tasks.sleep(match self {
    :instant => 0s
    :moment => 1ms
    :nearly_all => limit - 1ms
    :all_of_it => limit
  })
}

type Quarter = first | second | third | fourth

// Who is in room blue's game, if one is on.
fn Club.players(self) -> List<Name>? {
  place = try @rooms.get("blue")
  if place.is_playing() { place.names } else { none }
}

// Three steps in four are absences.
test "only a quit, or a skip after two minutes away, puts a player out of a game that goes on" (
  events: List<(Pause, Quarter, Absence, Step)>,
) {
  var state = Club {}, cut_at = Map<Name, MonotonicTime>()
  for step in [Step.join(0), :join(1), :join(2), :invite(0, 3, :easy), :start(0)] {
    state.take_step(step)
  }

  for (pause, quarter, absence, other) in events {
    pause.sleep(2m)
    step: Step = if quarter is :fourth { other } else { absence }
    actor = member(step.who())
    was_connected = state.sessions.has(actor)
    before = state.players()
    state.take_step(step) catch _ {}
    if actor.room != "blue" { continue }
    if was_connected and step is :leave(_, :cut_off) { cut_at[actor.name] = Clock.monotonic() }
    if state.sessions.has(actor) { cut_at.swap_remove(actor.name) }

    after = state.players() else continue
    for name in (before else continue).filter(name => not after.has(name)) {
      has_quit = step is :leave(_, :quit) and name == actor.name
      was_long_away = cut_at.get(name) is some(cut) and Clock.monotonic() - cut >= 2m
      expect has_quit or (step is :skip(_) and was_long_away)
    }
  }
}

// Takes the step, except that a rejoin has one of these codes, and play goes on to the game's end.
fn Club.turn_over(edit self, step: Turnover, codes: Map<Who, Text>) fails Refusal {
  match step {
    :rejoin(who) => @rejoin_with(who, codes.get(who) else return)
    :play(_, _) => for _ in 0..24 {
      if @players() is not none { @play_round() }
    }
    else => @take_step(step)
  }
}

// Whether a new connection could rejoin as this member.
fn Club.would_open(self, who: Who, code: Str) -> Bool {
  var trial = copy self, tx = Tx.for_test()
  _ = trial.rejoin(edit tx, member(who).room, member(who).name, code) catch _ { return false }
  true
}

// Room red has a p0 and a p1 too.
test "a code opens its own seat alone, from its first deal until its player leaves the room" (
  changes: List<Turnover>,
) {
  var state = Club {}, held = Map<Who, Text>(), ever_told = Set<Text>()
  for step in [Step.join(5), :join(6), :start(5), :join(0), :join(1)] { state.take_step(step) }
  for change in [Step.start(0)] + changes {
    state.turn_over(change, held) catch _ {}
    held.retain((who, _) => state.rooms.get(member(who).room)?.names.has(member(who).name) == true)
    for who in 0..7 {
      session = state.sessions.get(member(who)) else continue
      for line in code_lines(state.take_outbox(session).text) {
        code = code_in(line, member(who).room, member(who).name)
        expect held.get_or_insert(who, code) == code
        ever_told.add(code)
      }
    }

    for who in 0..7 {
      for code in ever_told {
        expect state.would_open(who, code) == (held.get(who) == code)
      }
    }
  }
}

// Whether the game would be over once the player had quit, and the computers had moved.
fn Club.would_end_game(self, who: Who) -> Bool {
  var place = copy @rooms.at(member(who).room)
  _ = place.leave(member(who).name, Clock.monotonic())
  _ = place.play_computers(Clock.monotonic())
  not place.is_playing()
}

// Whether a stranger who joined room blue would find it empty.
fn Club.would_open_new_room(self) -> Bool {
  var trial = copy self, tx = Tx.for_test()
  session = trial.join(edit tx, member(4)) catch _ { return false }
  trial.take_outbox(session).text == "p4 joins. In the room: p4.\n"
}

test "whoever is cut off in a game gets their cards back, until 30 minutes with nobody connected" (
  last_person: Regular,
  changes: List<(Pause, Turnover)>,
) {
  var state = Club {}, last_connected = Clock.monotonic()
  var codes = Map<Who, Text>(), hands = Map<Who, List<Text>>()  // of those who are away
  for who in 0..=last_person { state.take_step(:join(who)) }
  for step in [Step.invite(0, 3, :easy), :start(0)] { state.take_step(step) }

  for (pause, change) in changes {
    pause.sleep(30m)
    if not state.sessions.is_empty() { last_connected = Clock.monotonic() }
    is_in_time = Clock.monotonic() - last_connected < 30m
    for who, code in codes {
      expect state.would_open(who, code) == is_in_time
      if is_in_time { expect hand_lines(state.own_view(who)) == hands[who] }
    }

    if not is_in_time { codes.clear() }
    expect state.would_open_new_room() == (state.sessions.is_empty() and codes.is_empty())

    if change is :leave(who, exit)
        and state.sessions.has(member(who))
        and state.players() is not none {
      if exit is :cut_off {
        codes[who] = state.code_of(who) else panic("a player has a code")
        hands[who] = hand_lines(state.own_view(who))
      } else if state.would_end_game(who) {
        codes.clear()
      }
    }

    state.turn_over(change, codes) catch _ {}
    codes.retain((who, _) => not state.sessions.has(member(who)))
    is_between_games = not state.sessions.is_empty() and state.players() is none
    if is_between_games { codes.clear() }  // Whoever was away at the end has left the room.
  }
}

test "the room that goes to make space is the one whose latest wait began first" {
  var state = Club {}, tx = Tx.for_test(), codes = List<Text>()
  for student in 0..1002 {
    session = state.join(edit tx, Member { room: "r{student}", name: "ann" })
    for action in [Action.invite("max", :full), :start] { state.act(edit tx, session, action) }
    codes.push(code_in(state.take_outbox(session).text, "r{student}", "ann"))
    state.leave(edit tx, session, :cut_off)

    // With 1,000 rooms waiting, the first student comes and goes, and the second guesses wrong.
    if student == 999 {
      state.leave(edit tx, state.rejoin(edit tx, "r0", "ann", codes[0]), :cut_off)
      expect state.rejoin(edit tx, "r1", "ann", codes[0]) fails :no_seat
      expect state.rooms.size() == 1000
    }
  }

  expect List.filled_by(1002, student => "r{student}").filter(name => not state.rooms.has(name))
    == ["r1", "r2"]
}
