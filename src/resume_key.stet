// The secret that lets a player take their pod back on another connection.
import clock
import sha256
import ./command { Name }

const key_size = 10

// The letters are private, so they leave this module only in `instructions`.
pub type ResumeKey { letters: Text }

pub fn ResumeKey.new() -> ResumeKey {
  ResumeKey { letters: clock.random_id(36.pow(key_size)).to_radix(36, key_size) }
}

// A key is in lower case, as a line is once it's been parsed.
pub fn ResumeKey.fits(self, typed: Str) -> Bool {
  claim result == (typed.bytes == @letters.bytes)

  sha256.constant_time_eq(@letters, typed)
}

pub fn ResumeKey.is_in(self, text: Str) -> Bool { text.lower_ascii().contains(@letters) }

pub fn ResumeKey.instructions(self, room_name: Name) -> Text {
  "If you lose your connection, type: resume {room_name} {@letters}\n"
}

test "a key is ten letters or digits, and any of those can be in any place" {
  keys = List.filled_by(2000, _ => ResumeKey().letters)
  expect keys.all(key => key.size == 10) and Set.of(keys).size == keys.size
  for at in 0..10 {
    expect Set.of(keys.map(key => key[at])) == Set.of("abcdefghijklmnopqrstuvwxyz0123456789".bytes)
  }
}
