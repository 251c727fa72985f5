// What a player can type.
import ./generate { Seed }
import ./grid { Cell, Direction }
import ./pack { FloeId }
import ./refusal { Refusal }
import ./sea { Pod, WhaleNumber }

// Other players see a name, so it can't hold anything that could pass for a message.
pub type Name = Text where is_name(it)

fn is_name(word: Str) -> Bool {
  1 <= word.size <= 16 and word.bytes.all(byte => byte is 'a'..='z' | '0'..='9')
}

// Other players see this too. With a control character, it could pass for a line of its own.
pub type Remark = Text where is_plain(it)

fn is_plain(text: Str) -> Bool {
  text.bytes.all(byte => byte >= 0x20)
    and text.char_list().all(char => Int(char) is not 0x7f..=0x9f)
}

pub type Level = easy | hard

pub data Shove { floe: FloeId, direction: Direction }

// The pod is only given if the player typed its symbol.
pub data Swim { pod: Pod?, number: WhaleNumber, to: Cell }

pub type Command =
  | help
  | quit
  | join(room: Name, name: Name)
  | resume(room: Text, key: Text)
  | leave
  | say(Remark)
  | add(name: Text, level: Level)  // The room checks the name, once it knows that no race is on.
  | remove(name: Text)
  | start(Seed?)
  | look(Name?)
  | preview(Shove)
  | shove(Shove)
  | swim(Swim)
  | end

pub const help_text: Str = """
  Lead your three narwhals east to the bay. The sooner they arrive, the better.
  On your turn, shove one floe by one cell, and then swim each whale once.
  - A floe pushes those in its way. If land or the edge blocks one, none moves.
  - A whale swims up to 4 cells, under ice but around land, to free open water.
  - A whale that a floe covers can swim only 2, and must come up on its turn.
  - You can't leave any whale without open water in reach.
  - A crack one cell wide freezes after two nights unused. Floes crush new ice.
  If you lose your connection, you have the length of a turn to resume your race.
  If three of your turns in a row run out with no shove or swim, you forfeit,
  unless there's no other person in the room.
  A computer takes one of a room's four places, and plays by the same rules. An
  easy one shoves only when it's stuck. A hard one also shoves to close your way.
  A race is called off if only computers are left in it.
  You can say 10 lines in any 30 seconds. You're dropped if you read nothing for
  a minute while output waits, or fall 256 KB behind.
  Commands:
    join ROOM NAME   enter a room, which is made if it's new
    resume ROOM KEY  get back into your race, with the key given as it started
    add NAME [LEVEL] seat a computer between races, easy (the default) or hard
    remove NAME      take a computer out of the room, between races
    start [SEA]      race everyone in the room, on a random sea or a numbered one
    look [NAME]      show the map, and where your pod or a rival's can breathe
    shove FLOE WAY   as in shove K east, or shove k e
    try FLOE WAY     see what a shove would do, without making it
    swim WHALE CELL  as in swim 1 c5
    end              end your turn, which also ends once every whale has swum
    say TEXT         tell everyone in your room, as in say good luck
    leave            leave the room, and give up the race
    help, quit

  """

// Reads a line in any mix of upper and lower case.
pub fn parse(line: [u8]) -> Command fails Refusal {
  if line.words().first() is some(verb) and verb.equals_no_case_ascii("say") {
    return :say(parse_remark(line.trim_start()[verb.size..]))
  }

  text = line.lower_ascii().into_text() else fail Refusal.unknown_command
  match text.words().list() {
    ["help"] => :help
    ["quit"] => :quit
    ["join", room, name] => :join(parse_name(room), parse_name(name))
    ["resume", room, key] => :resume(room, key)
    ["resume", ..] => fail Refusal.bad_resume
    ["leave"] => :leave
    ["add", name] => :add(name, :easy)
    ["add", name, level] => :add(name, Level.from_name(level) else fail Refusal.bad_add)
    ["add", ..] => fail Refusal.bad_add
    ["remove", name] => :remove(name)
    ["remove", ..] => fail Refusal.bad_remove
    ["start"] => :start(none)
    ["start", seed] => :start(some(parse_seed(seed) else fail Refusal.bad_seed))
    ["look"] => :look(none)
    ["look", name] => :look(parse_name(name))
    ["shove", floe, way] => :shove(parse_shove(floe, way) else fail Refusal.bad_shove)
    ["try", floe, way] => :preview(parse_shove(floe, way) else fail Refusal.bad_shove)
    ["shove" | "try", ..] => fail Refusal.bad_shove
    ["swim", whale, cell] => :swim(parse_swim(whale, cell) else fail Refusal.bad_swim)
    ["swim", ..] => fail Refusal.bad_swim
    ["end"] => :end
    else => fail Refusal.unknown_command
  }
}

pub fn parse_name(word: Str) -> Name { Name.of(word) else fail Refusal.bad_name }

fn parse_remark(typed: [u8]) -> Remark fails Refusal {
  words = typed.trim_chars(" ")
  if words.is_empty() { fail Refusal.nothing_to_say }
  text = words.utf8() else fail Refusal.not_plain_text
  Remark.of(text) else fail Refusal.not_plain_text
}

fn parse_seed(word: Str) -> Seed? { Seed.of(try word.parse_digits(10)) }

fn parse_shove(floe: Str, way: Str) -> Shove? {
  [letter] = floe.bytes else return none
  if letter is not 'a'..='z' { return none }
  direction = try Direction.all.first_where(each => way == each.name or way == each.name[..1])
  Shove { floe: letter - 'a', direction }
}

fn parse_swim(whale: Str, cell: Str) -> Swim? {
  pod = Pod.all.first_where(each => whale.starts_with(each.symbol))
  digits = whale.trim_prefix(pod?.symbol else "")
  Swim {
    pod,
    number: try WhaleNumber.of(try digits.parse_digits(10)),
    to: try grid.parse_cell(cell),
  }
}

expect parse("  JOIN Arctic  ann2 ") == :join("arctic", "ann2")
expect parse("join arctic") fails :unknown_command
expect parse("join arctic a\u{1b}[2J") fails :bad_name
expect parse("join a abcdefghijklmnop") == :join("a", "abcdefghijklmnop")
expect parse("join arctic abcdefghijklmnopq") fails :bad_name
expect parse("Resume Arctic AB12") == :resume("arctic", "ab12")
expect parse(each("resume", "resume arctic", "resume arctic a b")) fails :bad_resume
expect parse(each("add hal", "ADD Hal EASY")) == :add("hal", :easy)
expect parse("add ivy hard") == :add("ivy", :hard)
expect parse(each("add", "add ivy tough", "add ivy easy now")) fails :bad_add
expect parse("Remove Hal") == :remove("hal")
expect parse(each("remove", "remove hal easy")) fails :bad_remove
expect parse("start 999999") == :start(999_999)
expect parse(each("start 1000000", "start -1", "start now")) fails :bad_seed
expect parse(each("shove C west", "shove c w")) == :shove(Shove { floe: 2, direction: :west })
expect parse(each("shove", "shove 1 e", "shove ab e", "shove a up", "shove é e")) fails :bad_shove
expect parse(each("try", "try 1 e", "try a up")) fails :bad_shove
expect parse("swim 3 B1") == :swim(Swim { pod: none, number: 3, to: Cell { column: 0, row: 1 } })
expect parse("swim &3 b1") is :swim(Swim { pod: some(:second), number: 3, .. })
expect parse(each("swim 1", "swim 0 a1", "swim 4 a1", "swim @ a1", "swim 1 k1")) fails :bad_swim
expect parse([0xff]) fails :unknown_command
expect parse(each("say Zoë,  say 好", " \tSaY   Zoë,  say 好  ")) == :say("Zoë,  say 好")
expect parse(each("say", " SAY   ")) fails :nothing_to_say
expect parse(each("say\thi", "say \thi", "say hi\t", "say hi\r", "say \t")) fails :not_plain_text
expect parse(each("sayhi", "says hi", "sa y")) fails :unknown_command

test "say refuses just the control characters" {
  code = each(0..0x200)
  text = "a{Char.of(u32(code)) else panic("not a character")}b"
  if code < 32 or 127 <= code < 160 {
    expect parse("say {text}") fails :not_plain_text
  } else {
    expect parse("say {text}") is :say(remark) and remark == text
  }
}

test "say refuses a cut-off character, an overlong line feed and a surrogate" {
  bytes = each<List<u8>>([0xc3], [0xc0, 0x8a], [0xed, 0xa0, 0x80], [0x9b])
  expect parse(concat(["say a", bytes])) fails :not_plain_text
}

test "no line makes the parser panic" (verb: Size, first: Text, second: Text) {
  _ = parse(
    "{["join", "start", "look", "shove", "swim", "resume", "add", "say"][verb % 8]} {first} {second}"
  ) catch _ {
    :help
  }
}
