// Lets a test play the real main's clients, on a simulated network and clock. Each connection has a
// name, which is its player's unless a test says otherwise.
import tasks
import server/scenarios { wait, write_bytes }
import ../main
import ../printed { code_in }

pub const pair: [Str; 2] = ["ann", "bob"]

pub const game_in_progress = "Sorry, that room is in the middle of a game.\n"
pub const name_taken = "Sorry, someone in that room has that name.\n"
pub const no_game = "Sorry, no game is being played. Type start to begin one.\n"
pub const no_seat = "Sorry, no seat matches that.\n"
pub const not_joined = "Sorry, you aren't in a room. Type join ROOM NAME.\n"
pub const room_full = "Sorry, that room is full.\n"
pub const too_long = "Sorry, that line is too long.\n"
pub const too_soon = "Sorry, a player gets two minutes before they can be skipped.\n"
pub const unknown_command = "Sorry, that isn't a command. Type help for the list.\n"

pub const seat_moved = "Your seat has moved to another connection. Goodbye.\n"
pub const silent_too_long = "You've been silent for an hour. Goodbye.\n"

pub fn with_server(scenario: fn()) {
  scenarios.run(main.main, settings: ["--listen", "127.0.0.1:8090"], scenario)
}

// Sends text on the named connection, which stays open, and returns what arrives within a second.
pub fn send(connection: Str, text: Str) -> Text {
  write_bytes(connection, text, 1s).bytes().utf8_lossy()
}

pub fn receive(connection: Str) -> Text { send(connection, "") }

// Reads all that these connections have been told.
pub fn catch_up(connections: [Str]) {
  for connection in connections { _ = receive(connection) }
}

// Sends each line on its own connection at the same moment, and returns what each connection hears.
// The test is run again for other orders of the server's tasks.
pub fn race(connections: [Str], lines: [Text]) -> List<Text> {
  simulate(only: [], () => tasks.map_index(lines.size, i => send(connections[i], lines[i])))
}

// Use this to test timing, since each reply takes a tenth of a second to be returned.
pub fn wait_until(time: MonotonicTime) { wait(time - Clock.monotonic()) }

// Connects each player under their own name, and reads all that they're told.
pub fn gather(room: Str, names: [Str]) {
  for name in names { _ = send(name, "join {room} {name}\n") }
  catch_up(names)
}

// Deals a game in room blue, with the players in this order, and reads all that they're told.
pub fn deal(names: [Str]) {
  gather("blue", names)
  _ = send(names[0], "start\n")
  catch_up(names[1..])
}

// The first of the notes in a player's hand.
pub fn first_note(connection: Str) -> Text {
  hand = send(connection, "show\n").cut_text("Your notes: ").1 else panic("no hand was shown")
  hand.cut(' ').0
}

// Plays that note alone, and returns the reply.
pub fn play_note(connection: Str) -> Text { send(connection, "play {first_note(connection)}\n") }

// Plays this many notes alone, from each player in turn, and reads all that they're told.
pub fn play_notes(names: [Str], beats: Int) {
  for beat in 0..beats { _ = play_note(names[beat % names.size]) }
  catch_up(names)
}

// The names of the chords in a player's hand.
fn held_chords(name: Str) -> List<Text> {
  rest = send(name, "show\n").cut_text("Your chords: ").1 else panic("no hand was shown")
  rest.cut('\n').0.split(',').map(card => copy card.trim().cut(' ').0)
}

// Tries each of the player's chords with their first note, and returns one that would capture.
pub fn try_chords(name: Str) -> Text? {
  note = first_note(name)
  for chord in held_chords(name) {
    reply = send(name, "try {note} {chord}\n")
    if reply.starts_with("That would ") { return "{note} {chord}" }
    expect reply == "Sorry, that chord has no stretch to capture or steal.\n"
  }

  none
}

// The code that `show` gives a player in room blue.
pub fn code_of(name: Str) -> Text { code_in(send(name, "show\n"), "blue", name) }

// Opens a new connection, and returns its reply to a `rejoin` with these words.
pub fn rejoin(connection: Str, words: Str) -> Text {
  _ = receive(connection)
  send(connection, "rejoin {words}\n")
}

// The connection is told that its seat has moved, and nothing else, and is closed.
pub fn expect_seat_moved(connection: Str) {
  farewell = write_bytes(connection, "", 1s)
  expect farewell.bytes() == seat_moved and farewell.is_closed()
}
