// One room and its players. Each rule returns what to tell them, and sends nothing itself.
import ./command { Name }
import ./game { max_players }
import ./refusal { Refusal }

pub data Notice { to: Name, text: Text }

pub type Room { pub readonly names: List<Name> = [] }

pub fn Room.new() -> Room { Room {} }

pub fn Room.join(edit self, name: Name) -> List<Notice> fails Refusal {
  if @names.any(other => other.equals_no_case_ascii(name)) { fail Refusal.name_taken }
  if @names.size >= max_players { fail Refusal.room_full }
  @names.push(name)
  @tell_all("{name} joins. In the room: {@names.join(", ")}.\n")
}

pub fn Room.leave(edit self, name: Name) -> List<Notice> {
  @names.retain(other => other != name)
  @tell_all("{name} leaves.\n")
}

fn Room.tell_all(self, text: Str) -> List<Notice> { @names.map(to => Notice { to, text }) }
