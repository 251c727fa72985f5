// Joining and leaving, for people and for computers.
part of room

const max_members = 4

// Members hear of each join and leave, so with no limit a stranger could flood them off the server.
const join_limit = WindowLimit { n: 20, per: 1m }

// Whether there's a place, the name is free, and the room has a join left this minute.
spec fn Room.may_seat(self, name: Name, now: MonotonicTime) -> Bool {
  @members.size < 4
    and (every member in @members { member.name != name })
    and @recent_joins.remaining(join_limit, now) > 0
}

pub fn Room.join(edit self, client: ClientId, name: Name, now: MonotonicTime) -> List<Message> {
  require @members.all(member => member.client() != client)
  claim succeeds == (old self).may_seat(name, now)
  claim @members
    == if succeeds {
      old @members + [Member { player: :person(client), name, pod: none }]
    } else {
      old @members
    }

  claim identical(@race, old @race)

  news = @seat(:person(client), name, now)
  advice = if @is_racing() {
    "A race is on. You can watch it, and play in the next.\n"
  } else {
    "Type start when everyone is here, or add NAME for a computer rival.\n"
  }

  news + [Message { to: client, text: advice }]
}

pub fn Room.add_computer(edit self, name: Str, level: Level, now: MonotonicTime) -> List<Message> {
  claim succeeds
    == (not (old self).is_racing()
      and Name.of(name) is some(valid)
      and (old self).may_seat(valid, now))
  claim if succeeds and Name.of(name) is some(valid) {
    @members == old @members + [Member { player: :computer(level), name: valid, pod: none }]
  } else {
    @members == old @members
  }

  claim identical(@race, old @race)

  if @is_racing() { fail Refusal.race_is_on }
  @seat(:computer(level), command.parse_name(name), now)
}

fn Room.seat(edit self, player: Player, name: Name, now: MonotonicTime) -> List<Message> {
  proved require player is :computer(_) or @members.all(member => member.player != player)

  if @members.size >= max_members { fail Refusal.room_full }
  if @members.any(member => member.name == name) { fail Refusal.name_taken }
  decision = @recent_joins.try_take(join_limit, now)
  proof rate_limit.take_keeps_well_formed(old @recent_joins, @recent_joins, join_limit, now, 1)
  if decision is :wait(_) { fail Refusal.too_many_joins }
  @members.push(Member { player, name })
  @tell_all("{name} joins. In the room: {@members.map(member => member.label()).join(", ")}.\n")
}

// Whether this client is the last person racing, and a computer is racing too.
spec fn Room.is_last_against_computers(self, client: ClientId) -> Bool {
  @is_racing()
    and (every member in @members {
      if member.player is :person(other) { (member.pod is not none) == (other == client) }
    })
    and any member in @members { member.player is :computer(_) and member.pod is not none }
}

pub fn Room.leave(edit self, client: ClientId) -> List<Message> {
  claim @members.map(member => member.player)
      == (old @members).map(member => member.player).filter(other => other != :person(client)) by {
    players_are_without(old @members, @members, (old self).member(client))
  }

  // A watcher's leaving doesn't touch the race. A player's clears it only if it was over, or would
  // be left to computers.
  claim if (old self).member(client).pod is none {
    identical(@race, old @race)
  } else {
    (@race is none) == (not (old self).is_racing() or (old self).is_last_against_computers(client))
  }

  // Otherwise it goes on for the others, who keep their pods.
  claim if (old self).is_racing() and @race is not none {
    every member in @members { (old @members).has(member) }
  }

  claim if (old self).is_racing()
      and (old self).member(client).pod is some(leaving)
      and @race is some(after) {
    old @race is some(before) and after.is_after_forfeit(before, leaving)
  }

  leaver = @member(client)
  pod = leaver.pod else return @unseat(leaver.name)
  if not @is_racing() {
    @leave_finished_race(leaver.name)
  } else if @has_only_computers_against(pod) {
    @call_off(leaver.name)
  } else {
    @forfeit(leaver.name, pod)
  }
}

pub fn Room.remove_computer(edit self, name: Str) -> List<Message> {
  claim succeeds
    == (not (old self).is_racing()
      and any member in old @members { member.name == name and member.player is :computer(_) })
  claim if fails { identical(self, old self) }
  claim if succeeds {
    @members.map(member => member.name)
      == (old @members).map(member => member.name).filter(other => other != name)
  } by {
    names_are_without(old @members, @members, name)
  }

  if @is_racing() { fail Refusal.race_is_on }
  leaver = @members.first_where(member => member.name == name and not member.is_person())
    else fail Refusal.no_such_computer
  if leaver.pod is none { @unseat(leaver.name) } else { @leave_finished_race(leaver.name) }
}

// The race goes too, since its result would name a player who's gone.
fn Room.leave_finished_race(edit self, name: Name) -> List<Message> {
  claim is_without(old @members, @members, name) and @race is none

  @clear_race()
  @unseat(name)
}

fn Room.has_only_computers_against(self, pod: Pod) -> Bool {
  @members.any(member => member.has_rival_pod(pod))
    and not @members.any(member => member.has_rival_pod(pod) and member.is_person())
}

fn Member.has_rival_pod(self, pod: Pod) -> Bool { @pod is some(own) and own != pod }

// The leaver has gone by the time that the others are told.
fn Room.call_off(edit self, name: Name) -> List<Message> {
  claim is_without(old @members, @members, name) and @race is none

  @clear_race()
  @unseat(name) + @tell_all("The race is called off. Type start for another.\n")
}

// The race goes on without this pod, or ends as usual if it was the last.
fn Room.forfeit(edit self, name: Name, pod: Pod) -> List<Message> {
  proved require @is_racing() and not @has_only_computers_against(pod)
  proved require any member in @members { member.name == name and member.pod == pod }
  claim is_without(old @members, @members, name)
  claim every member in @members { (old @members).has(member) }
  claim old @race is some(before) and @race is some(after) and after.is_after_forfeit(before, pod)

  edit game = @race else panic("the room has no race")
  events = game.withdraw(pod)
  edit leaver = @members.first_where(member => member.pod == pod) else panic("a pod has no player")
  leaver.give_up_pod()
  prove seats_of(@members) == seats_of(old @members)
  @unseat(name) + @announce(events)
}

fn Room.clear_race(edit self) {
  claim seats_of(@members) == seats_of(old @members)
  claim @race is none and every member in @members { member.pod is none }

  @race = none
  for edit member in @members { member.give_up_pod() }
}

fn Member.give_up_pod(edit self) {
  @pod = none
  @key = none
}

// Takes out a member who has no pod, so it never touches the race.
fn Room.unseat(edit self, name: Name) -> List<Message> {
  proved require every member in @members { member.name != name or member.pod is none }
  claim is_without(old @members, @members, name) and identical(@race, old @race)
  claim every member in @members { member.name != name and (old @members).has(member) }

  farewell = @tell_all("{name} leaves.\n")
  @members.retain(member => member.name != name)
  farewell
}

spec fn seats_of(members: [Member]) -> [(Name, Player)] {
  members.map(member => (member.name, member.player))
}

// Whether just the member of this name has gone, and the others are in the same order.
spec fn is_without(before: [Member], after: [Member], name: Str) -> Bool {
  seats_of(after) == seats_of(before).filter(seat => seat.0 != name)
}

// These two lemmas say the same of the names alone, and of the players alone.
proof fn names_are_without(before: [Member], after: [Member], name: Str) {
  require is_without(before, after, name)
  claim after.map(member => member.name)
    == before.map(member => member.name).filter(other => other != name)

  prove every count in 0..=before.size {
    seats_of(before[..count]).filter(seat => seat.0 != name).map(seat => seat.0)
      == before[..count].map(member => member.name).filter(other => other != name)
  }

  prove after.map(member => member.name) == seats_of(after).map(seat => seat.0)
}

proof fn players_are_without(before: [Member], after: [Member], leaver: Member) {
  require is_without(before, after, leaver.name)
  require every member in before {
    (member.name == leaver.name) == (member.player == leaver.player)
  }

  claim after.map(member => member.player)
    == before.map(member => member.player).filter(other => other != leaver.player)
}
