// What a player can type.
import ./refusal { Refusal }

// Other players see a name, so it can't hold anything that could pass for a message.
pub type Name = Text where is_name(it)

fn is_name(word: Str) -> Bool {
  1 <= word.size <= 16 and word.bytes.all(byte => byte is 'a'..='z' | '0'..='9')
}

pub type Command = help | quit | join(room: Name, name: Name) | leave

pub const help_text: Str = """
  Commands:
    join ROOM NAME   enter a room, which is made if it's new
    leave            leave the room
    help, quit

  """

// Reads a line in any mix of upper and lower case.
pub fn parse(line: [u8]) -> Command fails Refusal {
  text = line.lower_ascii().into_text() else fail Refusal.unknown_command
  match text.words().list() {
    ["help"] => :help
    ["quit"] => :quit
    ["join", room, name] => :join(parse_name(room), parse_name(name))
    ["leave"] => :leave
    else => fail Refusal.unknown_command
  }
}

fn parse_name(word: Str) -> Name { Name.of(word) else fail Refusal.bad_name }

expect parse("  JOIN Arctic  ann2 ") == :join("arctic", "ann2")
expect parse("join arctic") fails :unknown_command
expect parse("join arctic a\u{1b}[2J") fails :bad_name
expect parse("join arctic abcdefghijklmnopq") fails :bad_name
expect parse([0xff]) fails :unknown_command
