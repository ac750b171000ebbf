import ./cards
import ./game { Game, Player }
import ./music { Quality }
import ./robot { everyone }

// A tune in C, in which ann has laid every chord.
fn bobs_turn_after(phrases: [(Str, Str)]) -> Board {
  players = everyone[..2].map(name => Player { name })
  Board { key: 0, line: cards.tune(phrases, [0]), players, turn: 1 }
}

fn hand_of(notes: Str, chords: Str = "") -> Hand {
  Hand { notes: cards.notes(notes), chords: cards.chords(chords) }
}

test "the best move is the one that gains most" {
  hand = hand_of("C F G A B", "Dm7 G7 Fmaj7")
  expect best_move(bobs_turn_after([("D E", "")]), hand, :full) == cards.move("F Dm7")
}

test "a steal also gains what the rival loses, and an easy computer passes it up" {
  board = bobs_turn_after([("D C A", "Dm7"), ("B D F", "G7"), ("C E", "")])
  hand = hand_of("G G A Bb F#", "Bm7b5 Cmaj7 E7")
  expect best_move(board, hand, :full) == cards.move("F# Bm7b5")
  expect gain(board, cards.move("F# Bm7b5"), :full) == 4 + 3
  expect best_move(board, hand, :easy) == cards.move("G Cmaj7")
  expect gain(board, cards.move("G Cmaj7"), :easy) == 4
}

test "a steal gains the thief's lead-in and the rival's" {
  board = bobs_turn_after([("D C A", "Dm7"), ("Bb B D F", "G7")])
  expect gain(board, cards.move("C Bm7b5"), :full) == 6 + 5
}

test "a tie goes by the note and then the chord, and an easy capture begins on its root" {
  board = bobs_turn_after([("E C", "")])
  hand = hand_of("E G G Eb F#", "Am7 Cmaj7 C7")
  expect Set.of(moves_of(hand).filter(move => gain(board, move, :full) == 3)).size == 6
  expect best_move(board, hand, :full) == cards.move("E Cmaj7")
  expect best_move(board, hand, :easy) == cards.move("Eb")
}

// The notes, in the order in which they'd be chosen from a hand that had them all.
fn in_order_of_choice(board: Board) -> List<Pitch> {
  var hand = hand_of("C Db D Eb E F F# G Ab A Bb B"), chosen = List<Pitch>()
  while not hand.notes.is_empty() {
    note = best_move(board, hand, :full).note
    chosen.push(note)
    hand.notes.retain(other => other != note)
  }

  chosen
}

test "the nearest note is chosen, up before down, and a repeated note comes last" {
  board = bobs_turn_after([("E", "")])
  expect best_move(board, hand_of("E F Eb D A"), :full) == cards.move("F")
  expect best_move(board, hand_of("E E E Bb Bb"), :full) == cards.move("Bb")
  expect in_order_of_choice(board) == cards.notes("F Eb F# D G Db Ab C A B Bb E")
}

test "on beat 1, it's the key note, or else the nearest above it" {
  expect best_move(bobs_turn_after([]), hand_of("B D E G A"), :full) == cards.move("D")
  expect in_order_of_choice(Board { ..bobs_turn_after([]), key: cards.note("A") })
    == cards.notes("A Bb B C Db D Eb E F F# G Ab")
}

test "of chords on one root, maj7 comes first, and then 7, m7 and m7b5" {
  board = bobs_turn_after([("C C", "")])
  order = ["Cmaj7", "C7", "Cm7", "Cm7b5"]
  for at, name in order {
    hand = hand_of("C", order[at..].reversed().join(" "))
    expect best_move(board, hand, :full) == cards.move("C {name}")
  }
}

// A slow model. It makes every move there is, in the order that breaks ties, and goes by how much
// further ahead of the rivals each leaves the player.
fn model_move(current: Game, level: Level) -> Move {
  board = current.board
  steps = [1, -1, 2, -2, 3, -3, 4, -4, 5, -5, 6, 0]
  notes = List.filled_by(12, at => if board.line.notes.last() is some(last) {
    (last + steps[at]).floor_mod(12)
  } else {
    (board.key + at) % 12
  })

  var moves = List<Move>()
  for note in notes {
    moves.push(Move { note })
    for above in 0..12 {
      for quality in [Quality.major, :dominant, :minor, :half_diminished] {
        moves.push(Move { note, chord: music.Chord { root: (board.key + above) % 12, quality } })
      }
    }
  }

  var leads = List<(Move, Int)>()
  for move in moves {
    (after, laid) = current.preview(board.turn, move) catch _ { continue }
    if level is :easy and laid is some(Laid { capture, stolen }) {
      if stolen is not none or after.notes[capture.span.start] != capture.chord.root { continue }
    }

    scores = List.filled_by(board.players.size, seat => after.score(seat))
    leads.push((move, 2 * scores[board.turn] - scores.sum()))
  }

  most = leads.map(each => each.1).max()
  leads.first_where(each => each.1 == most)?.0 else panic("a note can always be played")
}

fn best_in(current: Game, level: Level) -> Move {
  best_move(current.board, current.hand(current.board.turn), level)
}

test "through whole games, the best move is the model's, and is the same in another key" {
  players = each(2..5)
  var steals = 0, easy_captures = 0
  for key in 1..12 {
    seed = key * 10 + players
    var in_c = Game(everyone[..players], robot.seeded_deck(seed, 0))
    var shifted = Game(everyone[..players], robot.seeded_deck(seed, key))
    while not shifted.board.is_over() {
      for level in Level.all {
        move = best_in(in_c, level)
        expect best_in(shifted, level) == model_move(shifted, level)
        expect best_in(shifted, level)
          == Move { note: music.shift(move.note, key), chord: move.chord?.shifted(key) }
      }

      seat = shifted.board.turn
      level = Level.all[seat % 2]
      _ = in_c.play(seat, best_in(in_c, level))
      laid = shifted.play(seat, best_in(shifted, level))
      if laid?.stolen is not none { steals += 1 }
      if level is :easy and laid is not none { easy_captures += 1 }
    }
  }

  expect steals > 0 and easy_captures > 0
}
