// What a player can type.
import ./generate { Seed }
import ./refusal { Refusal }

// Other players see a name, so it can't hold anything that could pass for a message.
pub type Name = Text where is_name(it)

fn is_name(word: Str) -> Bool {
  1 <= word.size <= 16 and word.bytes.all(byte => byte is 'a'..='z' | '0'..='9')
}

pub type Command = help | quit | join(room: Name, name: Name) | leave | start(Seed?) | look(Name?)

pub const help_text: Str = """
  Commands:
    join ROOM NAME   enter a room, which is made if it's new
    start [SEA]      race everyone in the room, on a random sea or a numbered one
    look [NAME]      show the map, and where your pod or a rival's can breathe
    leave            leave the room, and give up the race
    help, quit

  """

// Reads a line in any mix of upper and lower case.
pub fn parse(line: [u8]) -> Command fails Refusal {
  text = line.lower_ascii().into_text() else fail Refusal.unknown_command
  match text.words().list() {
    ["help"] => :help
    ["quit"] => :quit
    ["join", room, name] => :join(parse_name(room), parse_name(name))
    ["leave"] => :leave
    ["start"] => :start(none)
    ["start", seed] => :start(some(parse_seed(seed) else fail Refusal.bad_seed))
    ["look"] => :look(none)
    ["look", name] => :look(parse_name(name))
    else => fail Refusal.unknown_command
  }
}

fn parse_name(word: Str) -> Name { Name.of(word) else fail Refusal.bad_name }

fn parse_seed(word: Str) -> Seed? { Seed.of(try word.parse_digits(10)) }

expect parse("  JOIN Arctic  ann2 ") == :join("arctic", "ann2")
expect parse("join arctic") fails :unknown_command
expect parse("join arctic a\u{1b}[2J") fails :bad_name
expect parse("join arctic abcdefghijklmnopq") fails :bad_name
expect parse("start 999999") == :start(999_999)
expect parse(each("start 1000000", "start -1", "start now")) fails :bad_seed
expect parse([0xff]) fails :unknown_command
