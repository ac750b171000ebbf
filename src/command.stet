// Reads a player's line as a command.
import ./game { Level, Move, Name }
import ./refusal { Refusal }
import ./spelling

// What a player can do once they're in a room.
pub type Action =
  | invite(Name, Level)
  | dismiss(Text)  // A misspelled name is refused like any that isn't a computer's.
  | start
  | show
  | skip
  | hint
  | play(Move)
  | preview(Move)

pub type Command =
  | nothing
  | help
  | rules
  | quit
  | join(room: Name, name: Name)
  | rejoin(room: Text, name: Text, code: Text)  // A misspelled word is refused like any wrong one.
  | act(Action)

pub const help_text = """
  join ROOM NAME    sit down in a room, which opens if it's new
  rejoin ROOM NAME CODE
                    get your seat back after you've been cut off in a game
  invite NAME       add a computer player to the room
  invite NAME easy  add one that's easier to beat
  dismiss NAME      send a computer player away
  start             deal a game for the two to four players in the room
  play NOTE         add a note to the line, as in: play F#
  play NOTE CHORD   add a note and then lay a chord, as in: play F# D7
  try NOTE CHORD    see in private what that move would capture
  hint              see in private your best move, on your turn
  show              see the line, the score and your cards
  skip              pass over a rival who has had the turn for two minutes
  rules             read how the game is played
  help              list the commands
  quit              leave

  """

// How many words it takes to say a command. It's none for those that only ask to see something,
// after which any words may follow.
spec fn word_count(command: Command) -> Int? {
  match command {
    :help | :rules | :act(:show) | :act(:hint) => none
    :nothing => 0
    :quit | :act(:start) | :act(:skip) => 1
    :act(:dismiss(_)) | :act(:invite(_, :full)) => 2
    :act(:play(move)) | :act(:preview(move)) => if move.chord is none { 2 } else { 3 }
    :join(_, _) | :act(:invite(_, :easy)) => 3
    :rejoin(_, _, _) => 4
  }
}

pub fn parse(line: Str) -> Command fails Refusal {
  // Nothing is done for a line that has a word left over, since its typist meant something else.
  claim if succeeds and word_count(result) is some(count) { line.words().list().size == count }

  // Whoever says easy gets an easy computer or none, and nobody else gets one.
  claim if succeeds and result is :act(:invite(_, level)) {
    (level is :easy) == line.words().list()[1..].any(word => word.equals_no_case_ascii("easy"))
  }

  words = line.words().list()
  verb = words.first() else return :nothing
  arguments = words[1..]
  match verb.lower_ascii() {
    "help" => :help
    "rules" => :rules
    "quit" => {
      if not arguments.is_empty() { fail Refusal.usage("quit") }
      :quit
    }
    "join" => {
      [room, name] = arguments else fail Refusal.usage("join ROOM NAME")
      :join(parse_name(room.lower_ascii()), parse_name(name))
    }
    "rejoin" => {
      [room, name, code] = arguments else fail Refusal.usage("rejoin ROOM NAME CODE")
      :rejoin(room.lower_ascii(), name, code)
    }
    "invite" => :act(parse_invitation(arguments))
    "dismiss" => {
      [name] = arguments else fail Refusal.usage("dismiss NAME")
      :act(:dismiss(name))
    }
    "start" => {
      if not arguments.is_empty() { fail Refusal.usage("start") }
      :act(:start)
    }
    "show" => :act(:show)
    "skip" => {
      if not arguments.is_empty() { fail Refusal.usage("skip") }
      :act(:skip)
    }
    "hint" => :act(:hint)
    "play" => :act(:play(parse_move(arguments)))
    "try" => {
      if arguments.size != 2 { fail Refusal.usage("try NOTE CHORD") }
      :act(:preview(parse_move(arguments)))
    }
    else => fail Refusal.unknown_command
  }
}

fn parse_invitation(words: [Str]) -> Action fails Refusal {
  match words {
    [name] if not name.equals_no_case_ascii("easy") => :invite(parse_name(name), :full)
    [name, level] if level.equals_no_case_ascii("easy") => :invite(parse_name(name), :easy)
    else => fail Refusal.usage("invite NAME, or invite NAME easy")
  }
}

fn parse_move(words: [Str]) -> Move fails Refusal {
  if not (1 <= words.size <= 2) { fail Refusal.usage("play NOTE, or play NOTE CHORD") }
  note = spelling.parse_note(words[0]) else fail Refusal.bad_note
  word = words.get(1) else return Move { note }
  chord = spelling.parse_chord(word) else fail Refusal.bad_chord
  Move { note, chord }
}

fn parse_name(word: Str) -> Name fails Refusal { Name.of(word) else fail Refusal.bad_name }

expect parse("  ") == :nothing
expect parse(" JOIN  Blue Ann ") == :join("blue", "Ann")
expect parse("join blue") fails :usage(_)
expect parse("join blue a\u{1b}c") fails :bad_name
expect parse("join blue abcdefghijk") fails :bad_name
expect parse("REJOIN Blue Bob k7qm2xpd") == :rejoin("blue", "Bob", "k7qm2xpd")
expect parse(each("rejoin blue bob", "rejoin blue bob K7QM 2XPD")) fails :usage(_)
expect parse(each("invite easy", "invite Easy")) fails :usage(_)
expect parse("invite easy easy") == :act(:invite("easy", :easy))
expect parse("INVITE Max Easy") == :act(:invite("Max", :easy))
expect parse(each("invite m*x", "invite m*x easy")) fails :bad_name

expect parse(
  each("invite", "invite max full", "invite m*x hard", "invite max easy easy")
) fails :usage(_)

expect parse(each("dismiss", "dismiss max zed")) fails :usage("dismiss NAME")
expect parse("play f#") == :act(:play(Move { note: 6 }))
expect parse("play F# D7") == :act(:play(Move { note: 6, chord: spelling.parse_chord("D7") }))
expect parse(each("play", "play F# D7 G7")) fails :usage(_)
expect parse("try F#") fails :usage("try NOTE CHORD")
expect parse("play D7") fails :bad_note
expect parse("play F# D") fails :bad_chord
expect parse("dance") fails :unknown_command
