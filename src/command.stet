// Reads a player's line as a command.
import ./refusal { Refusal }

// Other players see names, so one mustn't be able to pass for a message or move their cursor.
pub type Name = Text
  where 1 <= it.size <= 10 and it.bytes.all(byte => byte.is_letter() or byte.is_digit())

pub type Command = nothing | help | quit | join(room: Name, name: Name)

pub const help_text = """
  join ROOM NAME    sit down in a room, which opens if it's new
  help              list the commands
  quit              leave

  """

pub fn parse(line: Str) -> Command fails Refusal {
  words = line.words().list()
  verb = words.first() else return :nothing
  arguments = words[1..]
  match verb.lower_ascii() {
    "help" => :help
    "quit" => :quit
    "join" => {
      [room, name] = arguments else fail Refusal.usage("join ROOM NAME")
      :join(parse_name(room.lower_ascii()), parse_name(name))
    }
    else => fail Refusal.unknown_command
  }
}

fn parse_name(word: Str) -> Name fails Refusal { Name.of(word) else fail Refusal.bad_name }

expect parse("  ") == :nothing
expect parse(" JOIN  Blue Ann ") == :join("blue", "Ann")
expect parse("join blue") fails :usage(_)
expect parse("join blue a\u{1b}c") fails :bad_name
expect parse("join blue abcdefghijk") fails :bad_name
expect parse("dance") fails :unknown_command
