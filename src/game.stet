// One game: the deal, the turns and the end.
import ./deck { Deck }
import ./line { Laid, Line, Seat }
import ./music { Chord, Pitch }
import ./refusal { Refusal }

pub const min_players = 2
pub const max_players = 4
pub const beats_per_bar = 4
pub const tune_beats = 12 * beats_per_bar  // Two, three or four players get equal turns.

const notes_in_hand = 5
const chords_in_hand = 3

// Other players see names, so one mustn't be able to pass for a message or move their cursor.
pub type Name = Text
  where 1 <= it.size <= 10 and it.bytes.all(byte => byte.is_letter() or byte.is_digit())

// How well a computer plays. An easy one never steals, and captures only from a chord's root.
pub table Level | label: Str {
  full          | "(computer)"
  easy          | "(easy computer)"
}

// A player who is away has no connection, but is still in the game. Only a computer has a level.
pub data Player {
  name: Name,
  level: Level? = none,
  has_left: Bool = false,
  away_since: MonotonicTime? = none,
}

pub fn Player.is_away(self) -> Bool { @away_since is not none }

// All that every player may see.
pub data Board { key: Pitch, line: Line, players: List<Player>, turn: Seat }

pub data Hand { notes: List<Pitch> = [], chords: List<Chord> = [] }

// A turn adds a note, and may then lay a chord.
pub data Move { note: Pitch, chord: Chord? = none }

pub type Game { pub readonly board: Board, hands: List<Hand>, pile: Deck }
  claim @board.line.notes.size <= tune_beats
  claim @hands.size == @board.players.size and @board.turn < @board.players.size
  claim every hand in @hands { hand.notes.size == 5 }
  claim every held in @board.line.captures { held.owner < @board.players.size }
  // A game never waits for a player who has left.
  claim @board.is_over() or not @board.players[@board.turn].has_left

pub fn Game.new(names: [Name], take pile: Deck, computers: Map<Name, Level> = Map()) -> Game {
  require min_players <= names.size <= max_players

  claim result.board.players == names.map(name => Player { name, level: computers.get(name) })
  claim result.board.turn == 0 and result.board.key == old pile.key
  claim result.board.line.notes.is_empty() and result.board.line.captures.is_empty()

  // Each seat in turn gets the next five notes and three chords, so no card is dealt twice.
  claim every seat, hand in result.hands {
    is_dealt(hand.notes, old pile.notes, 5 * seat, 5)
      and is_dealt(hand.chords, old pile.chords, 3 * seat, 3)
  }

  claim result.pile.notes == (old pile.notes)[..old pile.notes.size - 5 * names.size]
  claim result.pile.chords == (old pile.chords)[..old pile.chords.size - 3 * names.size]

  var hands = List.filled(names.size, Hand {})
  for edit hand in hands {
    for _ in 0..notes_in_hand { hand.notes.push(draw(edit pile.notes)) }
    for _ in 0..chords_in_hand { hand.chords.push(draw(edit pile.chords)) }
  }

  players = names.map(name => Player { name, level: computers.get(name) })
  Game { board: Board { key: pile.key, line: Line(), players, turn: 0 }, hands, pile }
}

// The cards are the `count` that lay under the top `skipped` of the pile.
spec fn is_dealt<T: Exact + Equal>(cards: [T], pile: [T], skipped: Int, count: Int) -> Bool {
  cards.size == count and every at, card in cards { pile.get(pile.size - 1 - skipped - at) == card }
}

fn draw<T>(edit cards: List<T>) -> T { cards.pop() else panic("a deck outlasts any game") }

pub fn Game.hand(self, seat: Seat) -> Hand {
  claim result.notes.size == 5 and @held_by(seat) == result

  @hands[seat]
}

pub spec fn Game.held_by(self, seat: Int) -> Hand? { @hands.get(seat) }

pub fn Board.is_over(self) -> Bool {
  claim result == (@line.notes.size >= 48 or @players.count(player => not player.has_left) < 2)

  @line.notes.size >= tune_beats or @players.count(player => not player.has_left) < min_players
}

pub fn Board.is_away(self, name: Name) -> Bool {
  claim result == any player in @players { player.name == name and player.away_since is not none }

  @players.any(player => player.name == name and player.is_away())
}

// The player stayed, and nobody who stayed has more points.
spec fn Board.has_won(self, seat: Int) -> Bool {
  0 <= seat < @players.size
    and not @players[seat].has_left
    and every other, rival in @players { rival.has_left or @line.total(other) <= @line.total(seat) }
}

// The best scores among those who stayed, so that nobody wins by walking out while ahead.
pub fn Board.winners(self) -> List<Name> {
  claim result
    == range_list(0, @players.size).filter(seat => @has_won(seat)).map(seat => @players[seat].name)

  seats = List.filled_by(@players.size, seat => seat)
  stayed = seats.filter(seat => not @players[seat].has_left)
  scores = stayed.map(seat => @line.score(seat))
  best = scores.max()
  prove seats == range_list(0, @players.size)
  prove every seat, player in @players { player.has_left or stayed.has(seat) }
  prove every seat, player in @players {
    player.has_left or (best is some(top) and @line.total(seat) <= top)
  }

  won = seats.filter(seat => not @players[seat].has_left and @line.score(seat) == best)
  won.map(seat => @players[seat].name)
}

// The game is on, the seat holds the move's cards, and its chord has a stretch to take once its
// note is down.
pub spec fn Game.allows(self, seat: Int, move: Move) -> Bool {
  hand = @hands.get(seat) else return false
  not @board.is_over()
    and hand.notes.has(move.note)
    and if move.chord is some(chord) {
      hand.chords.has(chord) and not @board.line.with_note(move.note).is_closed_to(chord, seat)
    }
}

// The move's note is added, and then its chord is laid for this seat. A note alone changes no
// capture.
pub spec fn is_played(move: Move, seat: Seat, before: Line, after: Line, laid: Laid?) -> Bool {
  after.notes == before.notes + [move.note]
    and if move.chord is some(chord) {
      laid is some(outcome)
        and line.is_outcome(outcome, before.with_note(move.note), after, chord, seat)
    } else {
      laid is none and after.captures == before.captures
    }
}

// Returns the line as a move would leave it, and what its chord would capture.
pub fn Game.preview(self, seat: Seat, move: Move) -> (Line, Laid?) fails Refusal {
  claim succeeds == @allows(seat, move)
  claim if succeeds { is_played(move, seat, @board.line, result.0, result.1) }

  if @board.is_over() { fail Refusal.no_game }
  if not @hands[seat].notes.has(move.note) { fail Refusal.note_not_held }
  var next = @board.line.with_note(move.note)
  chord = move.chord else return (next, none)
  if not @hands[seat].chords.has(chord) { fail Refusal.chord_not_held }
  laid = next.lay(chord, seat) else fail Refusal.captures_nothing
  (next, laid)
}

pub fn Game.play(edit self, seat: Seat, move: Move) -> Laid? fails Refusal {
  // A refused move costs nothing.
  claim if fails { identical(self, old self) }

  // Nobody plays out of turn, or plays a card that they don't hold.
  claim if succeeds {
    seat == old @board.turn
      and (old @hands)[seat].notes.has(move.note)
      and if move.chord is some(chord) { (old @hands)[seat].chords.has(chord) }
  }

  // Every move that the rules allow is accepted, and no other.
  claim succeeds == (seat == old @board.turn and (old self).allows(seat, move))
  claim if succeeds { is_played(move, seat, old @board.line, @board.line, result) }

  // I lose a stretch only to a rival whose chord explains all of it and makes the chords smoother.
  claim every mine in old @board.line.captures {
    @board.line.captures.has(mine)
      or (mine.owner != seat
        and move.chord is some(chord)
        and (any taken in @board.line.captures {
          taken.owner == seat
            and taken.chord == chord
            and taken.span.start <= mine.span.start
            and mine.span.end <= taken.span.end
        })
        and music.total_motion(@board.line.chords())
          < music.total_motion((old @board.line).chords()))
  }

  // Each card that's played is replaced by the top one of its pile.
  claim if succeeds {
    before = (old @hands)[seat]
    is_redrawn(before.notes, @hands[seat].notes, move.note, old @pile.notes)
      and if move.chord is some(chord) {
        is_redrawn(before.chords, @hands[seat].chords, chord, old @pile.chords)
      } else {
        @hands[seat].chords == before.chords
      }
  }

  // Those cards leave the piles, and a stolen chord goes to the bottom.
  claim if succeeds {
    returned: List<Chord> = if result?.stolen is some(lost) { [lost.chord] } else { [] }
    drawn = if move.chord is none { 0 } else { 1 }
    @pile.notes == (old @pile.notes)[..old @pile.notes.size - 1]
      and @pile.chords == returned + (old @pile.chords)[..old @pile.chords.size - drawn]
  }

  // The turn passes on, and the other hands are left alone.
  claim @board.players == old @board.players and @board.key == old @board.key
  claim if succeeds { @board.is_next_after(seat, @board.turn) }
  claim every other, hand in old @hands { other == seat or @hands[other] == hand }

  if seat != @board.turn { fail Refusal.not_your_turn }
  (next, laid) = @preview(seat, move)
  @board.line = next
  exchange(edit @hands[seat].notes, move.note, edit @pile.notes)
  if move.chord is some(chord) { exchange(edit @hands[seat].chords, chord, edit @pile.chords) }
  if laid?.stolen is some(lost) { @pile.chords.insert(0, lost.chord) }
  @board.turn = @board.next_seat()
  laid
}

spec fn is_redrawn<T: Exact + Equal>(before: [T], after: [T], played: T, pile: [T]) -> Bool {
  before.find(played) is some(at)
    and pile.last() is some(top)
    and after == before.with_item_at(at, top)
}

fn exchange<T: Equal + Copy>(edit held: List<T>, played: T, edit pile: List<T>) {
  held[held.find(played) else panic("the move was checked")] = draw(edit pile)
}

pub fn Game.pass_turn(edit self) {
  claim @board.is_next_after(old @board.turn, @board.turn)
  claim self == Game { ..old self, board: Board { ..old @board, turn: @board.turn } }

  @board.turn = @board.next_seat()
}

// The game is as it was, cards and all, except that this seat's player is now away, or is back.
pub spec fn Game.differs_only_in_absence(
  self,
  before: Game,
  seat: Int,
  away_since: MonotonicTime?,
) -> Bool {
  before.board.players.get(seat) is some(player)
    and @board.players == before.board.players.with_item_at(seat, Player { ..player, away_since })
    and @board.line == before.board.line
    and @board.turn == before.board.turn
    and @board.key == before.board.key
    and @hands == before.hands
    and @pile == before.pile
}

pub fn Game.set_away_since(edit self, seat: Seat, away_since: MonotonicTime?) {
  claim @differs_only_in_absence(old self, seat, away_since)

  @board.players[seat].away_since = away_since
}

// The player's captures stay on the line, and can still be stolen.
pub fn Game.leave(edit self, seat: Seat) {
  claim @board.players == (old @board.players).with_item_at(seat, Player {
    ..(old @board.players)[seat],
    has_left: true,
    away_since: none,
  })

  claim if seat == old @board.turn {
    @board.is_next_after(seat, @board.turn)
  } else {
    @board.turn == old @board.turn
  }

  claim @board.line == old @board.line and @board.key == old @board.key and @hands == old @hands

  @board.players[seat].has_left = true
  @board.players[seat].away_since = none
  if seat == @board.turn { @board.turn = @board.next_seat() }
}

// Going round the table from `seat`, `next` is the first player who hasn't left, if anyone hasn't.
pub spec fn Board.is_next_after(self, seat: Int, next: Int) -> Bool {
  0 <= next < @players.size and every other, player in @players {
    is_passed = if seat < next { seat < other < next } else { seat < other or other < next }
    player.has_left or not (is_passed or @players[next].has_left)
  }
}

fn Board.next_seat(self) -> Seat {
  require @turn < @players.size

  claim @is_next_after(@turn, result)

  for ahead in 1..@players.size {
    seat = (@turn + ahead) % @players.size
    if not @players[seat].has_left { return seat }
  }

  @turn
}
