// Every reason for which a player's line is turned down. A refusal never changes anything.

pub type Refusal =
  | line_too_long
  | unknown_command
  | usage(Text)
  | bad_name
  | bad_note
  | bad_chord
  | not_joined
  | already_joined
  | name_taken
  | room_full
  | no_seat
  | no_computer
  | too_few_players
  | game_in_progress
  | no_game
  | not_your_turn
  | own_turn
  | too_soon
  | note_not_held
  | chord_not_held
  | captures_nothing

// Returns the line that the player is sent.
pub fn Refusal.reply(self) -> Text {
  reason: Text = match self {
    :line_too_long => "that line is too long"
    :unknown_command => "that isn't a command. Type help for the list"
    :usage(form) => "write that as: {form}"
    :bad_name => "a name has 1 to 10 letters or digits, from A to Z and 0 to 9"
    :bad_note => "a move begins with a note, such as C, F# or Bb"
    :bad_chord => "a chord is written like Cmaj7, G7, Dm7 or Bm7b5"
    :not_joined => "you aren't in a room. Type join ROOM NAME"
    :already_joined => "you're already in a room"
    :name_taken => "someone in that room has that name"
    :room_full => "that room is full"
    :no_seat => "no seat matches that"
    :no_computer => "no computer here has that name"
    :too_few_players => "a game needs at least two players. Type invite NAME to play a computer"
    :game_in_progress => "that room is in the middle of a game"
    :no_game => "no game is being played. Type start to begin one"
    :not_your_turn => "it isn't your turn"
    :own_turn => "it's your own turn, so play a note"
    :too_soon => "a player gets two minutes before they can be skipped"
    :note_not_held => "you don't hold that note"
    :chord_not_held => "you don't hold that chord"
    :captures_nothing => "that chord has no stretch to capture or steal"
  }

  "Sorry, {reason}.\n"
}
