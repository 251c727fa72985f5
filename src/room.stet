// A few players who race together. Each method returns what they should be told.
import rate_limit { Window, WindowLimit }
import ./command { Level, Name, Remark, Shove, Swim }
import ./computer
import ./generate { PodCount, Seed }
import ./race { Day, Event, Race }
import ./refusal { Refusal }
import ./report { Players }
import ./resume_key { ResumeKey }
import ./sea { Pod, Whale }

part room/seating, room/moves, room/computers, room/resuming, room/timers, room/talk, room/messages

pub type ClientId = distinct Int
pub data Message { to: ClientId, text: Text }

// For a person who's away, the client is the connection that they lost.
type Player = person(ClientId) | computer(Level)

data Member {
  player: Player,
  name: Name,
  pod: Pod? = none,  // A member who joined after the race began has no pod, and watches.
  key: ResumeKey? = none,
  away_since: MonotonicTime? = none,
  missed_days: List<Day> = [],  // When their turn in this race ran out with no shove or swim.
  recent_resumes: Window = Window(),
  recent_lines: Window = Window(),
}

// A finished race stays until the next starts or one of its players leaves. One that's called off
// goes at once.
pub type Room {
  name: Name,
  members: List<Member> = [],
  race: Race? = none,
  turn_began: MonotonicTime? = none,  // It's only read while a race is on.
  recent_joins: Window = Window(),
}
  claim @members.size <= 4
  claim @recent_joins.is_well_formed(join_limit)
  claim every member in @members { member.recent_resumes.is_well_formed(resume_limit) }
  claim every member in @members { member.recent_lines.is_well_formed(talk_limit) }

  // Each person with a pod has a key. A computer has none, and is never away.
  claim every member in @members {
    if member.is_person() {
      (member.key is none) == (member.pod is none)
    } else {
      member.key is none and not member.is_away()
    }
  }

  // No two members share a connection, a name or a pod.
  claim every at, member in @members {
    every earlier in 0..at { member.is_apart_from(@members[earlier]) }
  }

  // The pods in the race, even a finished one, are those that the members have.
  claim every pod: Pod {
    (@race is some(game) and game.pods.has(pod)) == any member in @members { member.pod == pod }
  }

  // A race that's on has a person in it, at whose turn the computers have to stop.
  claim if @race is some(game) and game.turn is not none {
    any member in @members { member.player is :person(_) and member.pod is not none }
  }

  // A computer's turn is never found half played.
  claim if @race is some(game) and not game.may_shove {
    every member in @members {
      member.player is :person(_) or member.pod != game.turn or game.turn is none
    }
  }

spec fn Member.is_apart_from(self, other: Member) -> Bool {
  (not @is_person() or @player != other.player)
    and @name != other.name
    and (@pod is none or @pod != other.pod)
}

fn Member.client(self) -> ClientId? {
  if @player is :person(client) { client } else { none }
}

fn Member.is_person(self) -> Bool { @player is :person(_) }

fn Member.is_away(self) -> Bool { @away_since is not none }

pub fn Room.new(name: Name) -> Room { Room { name } }

pub fn Room.has_person(self) -> Bool { @members.any(member => member.is_person()) }

pub fn Room.is_racing(self) -> Bool { @race is some(game) and not game.is_over() }

pub fn Room.is_racer(self, client: ClientId) -> Bool {
  @is_racing() and @member(client).pod is not none
}

fn Room.game(self) -> edit Race { @race else panic("the room has no race") }

fn Room.member(self, client: ClientId) -> edit Member {
  @members.first_where(member => member.client() == client)
    else panic("the client isn't in this room")
}

fn Room.player_of(self, pod: Pod) -> edit Member {
  @members.first_where(member => member.pod == pod) else panic("a pod has no player")
}
