// Plays whole games for tests.
import random
import ./deck { Deck }
import ./game { Game, Move, Name }
import ./music { Pitch }

pub const everyone: List<Name> = ["ann", "bob", "cy", "di"]

pub fn seeded_deck(seed: Int, key: Pitch) -> Deck {
  var pile = deck.in_key(key), rng = random.new(seed)
  rng.shuffle(edit pile.notes)
  rng.shuffle(edit pile.chords)
  pile
}

// The first move that captures, or else the first note.
pub fn greedy_move(current: Game) -> Move {
  seat = current.board.turn
  hand = current.hand(seat)
  for note in hand.notes {
    for chord in hand.chords {
      _ = current.preview(seat, Move { note, chord }) catch _ { continue }
      return Move { note, chord }
    }
  }

  Move { note: hand.notes[0] }
}
