import ./cards
import ./robot { everyone }

fn dealt(players: Int) -> Game {
  Game(everyone[..players], cards.stacked("D A C C C  F G G G G  E", "Dm7 E7 A7  G7 Am7 C7  F7"))
}

test "players take turns, and draw a card for each that they play" {
  var game = dealt(2)
  _ = game.play(0, cards.move("D"))
  expect game.hand(0).notes == cards.notes("E A C C C")
  _ = game.play(1, cards.move("F"))
  expect game.play(0, cards.move("A Dm7")) is not none
  expect game.hand(0).chords == cards.chords("F7 E7 A7")
  expect game.board.line.score(0) == 4 and game.board.turn == 1
}

test "a bad move is refused" {
  var game = dealt(2)
  expect game.play(1, cards.move("F")) fails :not_your_turn
  expect game.play(0, cards.move("F")) fails :note_not_held
  expect game.play(0, cards.move("D G7")) fails :chord_not_held
  expect game.play(0, cards.move("D Dm7")) fails :captures_nothing
}

test "turns go past a player who has left, and the last one to stay wins" {
  var game = dealt(3)
  _ = game.play(0, cards.move("D"))
  _ = game.play(1, cards.move("F"))
  game.pass_turn()
  _ = game.play(0, cards.move("A Dm7"))
  game.leave(1)
  expect game.board.turn == 2 and not game.board.is_over()
  game.leave(0)
  expect game.board.is_over() and game.board.winners() == ["cy"]
}

test "the best score wins" {
  var game = dealt(3)
  for seat, note in ["D", "F"] { _ = game.play(seat, cards.move(note)) }
  game.pass_turn()
  _ = game.play(0, cards.move("A Dm7"))
  expect game.board.winners() == ["ann"]
  game.leave(0)
  expect game.board.winners() == ["bob", "cy"]
}

test "a tie is shared" { expect dealt(3).board.winners() == everyone[..3] }

test "the decks outlast a game with as many captures as there can be" {
  chord = cards.chord("Cmaj7")
  full = deck.in_key(0)
  var game = Game(everyone, Deck {
    key: 0,
    notes: full.notes.map(_ => 0),
    chords: full.chords.map(_ => chord),
  })

  for beat in 0..tune_beats {
    _ = game.play(beat % 4, Move { note: 0, chord: if beat % 3 == 2 { chord } else { none } })
  }

  expect game.board.line.captures.size == 16
  expect game.play(0, Move { note: 0 }) fails :no_game
}

fn Game.play_greedily(edit self) { _ = @play(@board.turn, robot.greedy_move(self)) }

fn seeded(seed: Int, key: Pitch, players: Int) -> Game {
  Game(everyone[..players], robot.seeded_deck(seed, key))
}

test "a whole game loses no card, and goes the same way in another key" {
  seed = each(0..11)
  players = each(2..5)
  var game = seeded(seed, 0, players), shifted = seeded(seed, seed + 1, players)
  while not game.board.is_over() {
    game.play_greedily()
    shifted.play_greedily()
    expect game.board.line.captures.map(held => (held.span, held.owner, held.has_lead_in))
      == shifted.board.line.captures.map(held => (held.span, held.owner, held.has_lead_in))
  }

  expect game.board.line.captures.size > 0
  expect game.board.winners() == shifted.board.winners()

  full = deck.in_key(0)
  notes = game.board.line.notes + game.pile.notes + game.hands.flat_map(hand => hand.notes)
  chords = game.board.line.chords() + game.pile.chords + game.hands.flat_map(hand => hand.chords)
  expect notes.sorted() == full.notes.sorted()
  expect chords.size == full.chords.size
  for chord in chords {
    expect chords.count(c => c == chord) == full.chords.count(c => c == chord)
  }
}

// A slow model's record of one beat: which move's chord has it, for whom, and for how many points.
data Mark { laid_on: Int, owner: Seat, points: Int, is_lead_in: Bool = false }

// Marks the beats of a capture. It's told only the stretch, and finds the lead-in by itself.
fn mark(edit marks: List<Mark?>, notes: [Pitch], capture: line.Capture) {
  line.Capture { span, chord, owner, .. } = capture
  stolen =
    marks[span.start..span.end].filter_map(each => each).first_where(each => not each.is_lead_in)
  for edit each in marks {
    if each?.laid_on == stolen?.laid_on { each = none }
  }

  for beat in span.start..span.end {
    expect marks[beat] is none
    bonus = if beat == span.start and notes[beat] == chord.root { 1 } else { 0 }
    points = bonus + if chord.has(notes[beat]) { 1 } else { 2 }
    marks[beat] = Mark { laid_on: notes.size, owner, points }
  }

  if span.start == 0 or marks[span.start - 1] is not none { return }
  if (notes[span.start] - notes[span.start - 1]).floor_mod(12) is 1 | 2 | 10 | 11 {
    marks[span.start - 1] = Mark { laid_on: notes.size, owner, points: 2, is_lead_in: true }
  }
}

test "through whole games, no beat is taken twice, and the lead-ins and scores are the model's" {
  players = each(2..5)
  var lead_ins_stolen = 0
  for seed in 0..40 {
    var game = seeded(seed, seed % 12, players), marks = List<Mark?>.filled(tune_beats, none)
    while not game.board.is_over() {
      laid = game.play(game.board.turn, robot.greedy_move(game)) else continue
      played = game.board.line
      mark(edit marks, played.notes, laid.capture)
      if laid.stolen?.has_lead_in == true { lead_ins_stolen += 1 }

      expect played.captures.filter(held => held.has_lead_in).map(held => held.span.start - 1)
        == List.filled_by(tune_beats, beat => beat).filter(beat => marks[beat]?.is_lead_in == true)
      for seat in 0..players {
        own = marks.filter_map(each => each).filter(each => each.owner == seat)
        expect played.score(seat) == own.sum(each => each.points)
      }
    }
  }

  expect lead_ins_stolen > 0
}
