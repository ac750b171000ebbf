// Plays whole games twice, with different hidden cards and codes, and compares what one player is
// told.
import random
import ./command { Action }
import ./music { Chord, Quality }
import ./robot { everyone }

type Deed = act(Action) | leave | cut_off | rejoin

data Event { name: Name, deed: Deed }

// Returns the notices, or else the refusal as a notice to whoever was refused.
fn Room.apply(
  edit self,
  event: Event,
  pile: Deck,
  codes: [SeatCode],
  time: MonotonicTime,
) -> List<Notice> {
  Event { name, deed } = event
  {
    match deed {
      :leave => @leave(name, time)
      :cut_off => @cut_off(name, time)
      :rejoin => @rejoin(name, codes[everyone.find(name) else panic("not a player")]).1
      :act(:invite(guest, level)) => @invite(guest, level)
      :act(:dismiss(guest)) => @dismiss_computer(guest)
      :act(:start) => @start(pile, codes, time)
      :act(:show) => @show(name)
      :act(:skip) => @skip(name, time)
      :act(:hint) => @hint(name)
      :act(:play(move)) => @play(name, move, time)
      :act(:preview(move)) => @preview(name, move)
    }
  } catch Refusal(reason) {
    [Notice { to: name, text: reason.reply() }]
  }
}

fn any_move(edit rng: random.Rng) -> Move {
  Move {
    note: rng.below(12),
    chord: Chord { root: rng.below(12), quality: Quality.all[rng.below(4)] },
  }
}

// Mostly a good move. The viewer also fishes for cards, with moves that they may not hold.
fn next_event(room: Room, viewer: Name, edit rng: random.Rng) -> Event {
  current = room.latest else return Event { name: viewer, deed: :act(:start) }
  anyone = room.names[rng.below(room.names.size)]
  own = current.hand(seat_of(current.board, viewer))
  fishing = any_move(edit rng)
  mover = current.board.players[current.board.turn].name
  for name in [viewer, anyone] {
    if current.board.is_away(name) { return Event { name, deed: :rejoin } }
  }

  match rng.below(125) {
    0 if anyone != viewer => Event { name: anyone, deed: :leave }
    100..=106 => Event { name: anyone, deed: :cut_off }
    107..=109 => Event { name: anyone, deed: :rejoin }
    110..=124 => Event { name: anyone, deed: :act(:hint) }
    1..=9 => Event { name: anyone, deed: :act(:skip) }
    10..=19 => Event { name: anyone, deed: :act(:show) }
    20..=29 => Event { name: anyone, deed: :act(:preview(fishing)) }
    30..=39 => Event { name: viewer, deed: :act(:preview(Move { ..fishing, note: own.notes[0] })) }
    40..=49 => Event {
      name: viewer,
      deed: :act(:preview(Move { note: own.notes[0], chord: own.chords[0] })),
    }
    50..=59 => Event { name: viewer, deed: :act(:play(Move { ..fishing, note: own.notes[0] })) }
    else => Event {
      name: mover,
      deed: if current.board.is_away(mover) {
        :rejoin
      } else {
        :act(:play(robot.greedy_move(current)))
      },
    }
  }
}

// Follows one pile's cards through a game, by their places in it.
type Tracker<T> { cards: List<T>, next: Int, hands: List<List<Int>>, hidden: Set<Int> }

fn track<T: Copy>(cards: [T], players: Int, hand_size: Int, viewer: Seat) -> Tracker<T> {
  var tracker = Tracker {
    cards: copy cards,
    next: cards.size - 1,
    hands: List.filled(players, List<Int>()),
    hidden: Set.of(List.filled_by(cards.size, at => at)),
  }

  for seat in 0..players {
    for _ in 0..hand_size { tracker.draw(seat, viewer) }
  }

  tracker
}

fn Tracker.draw(edit self, seat: Seat, viewer: Seat) {
  // After the last card come the stolen ones, which everyone has seen.
  if @next < 0 { return }
  @hands[seat].push(@next)
  if seat == viewer { @hidden.swap_remove(@next) }
  @next -= 1
}

fn play_card<T: Equal>(edit tracker: Tracker<T>, seat: Seat, card: T, viewer: Seat) {
  if tracker.hands[seat].find_where(at => tracker.cards[at] == card) is some(slot) {
    tracker.hidden.swap_remove(tracker.hands[seat].remove(slot))
  }

  tracker.draw(seat, viewer)
}

// Returns all that the viewer is told in a game, and then in its replay with other codes for
// the rivals, and other cards in the place of each one that the viewer never saw.
fn heard_twice(seed: Int, players: Int, viewer: Seat) -> (Text, Text) {
  var rng = random.new(seed), pile = robot.seeded_deck(seed, seed % 12)
  var notes = track(pile.notes, players, 5, viewer), chords = track(pile.chords, players, 3, viewer)
  var room = room_of(everyone[..players]), events = List<Event>(), heard = ""
  name = everyone[viewer]
  while events.is_empty() or room.is_playing() {
    event = next_event(room, name, edit rng)
    notices = room.apply(event, pile, seat_codes[..players], now() + 50s * events.size)
    events.push(event)
    heard.add(told(notices, name))
    if event.deed is :act(:play(move)) and not notices[0].text.starts_with("Sorry") {
      seat = everyone.find(event.name) else panic("not a player")
      play_card(edit notes, seat, move.note, viewer)
      if move.chord is some(chord) { play_card(edit chords, seat, chord, viewer) }
    }
  }

  for at in notes.hidden {
    pile.notes[at] = music.shift(pile.notes[at], 1 + rng.below(11))
  }

  for at in chords.hidden { pile.chords[at] = pile.chords[at].shifted(1 + rng.below(11)) }
  codes = List.filled_by(players, seat => if seat == viewer {
    seat_codes[seat]
  } else {
    seat_code.random()
  })

  var twin = room_of(everyone[..players]), replayed = ""
  for at, event in events {
    replayed.add(told(twin.apply(event, pile, codes, now() + 50s * at), name))
  }

  (heard, replayed)
}

test "through whole games, what a player is told depends on no card or code that's hidden" {
  players = each(2..5)
  var all_heard = ""
  for seed in 0..8 {
    (heard, replayed) = heard_twice(seed, players, seed % players)
    expect heard == replayed
    all_heard.add(heard)
  }

  // The games had all of these in them.
  for words in [
    " steals ",
    " skips ",
    " leaves.",
    " is away.",
    " is back.",
    " takes a hint.",
    "Hint: play ",
    "That would capture",
    "don't hold that chord",
    "don't hold that note",
    "no stretch to capture",
    "isn't your turn",
    "The finished tune",
  ] {
    expect all_heard.contains(words)
  }
}
