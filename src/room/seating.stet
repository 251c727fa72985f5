// Joining and leaving, for people and for computers.
part of room

const max_members = 4

// Members hear of each join and leave, so with no limit a stranger could flood them off the server.
const join_limit = WindowLimit { n: 20, per: 1m }

// Whether there's a place, the name is free, and the room has a join left this minute.
spec fn Room.may_seat(self, name: Name, now: MonotonicTime) -> Bool {
  @members.size < 4
    and (every member in @members { member.name != name })
    and @recent_joins.remaining(join_limit, now) > 0
}

pub fn Room.join(edit self, client: ClientId, name: Name, now: MonotonicTime) -> List<Message> {
  require @members.all(member => member.client() != client)
  claim succeeds == (old self).may_seat(name, now)
  claim @members
    == if succeeds {
      old @members + [Member { player: :person(client), name, pod: none }]
    } else {
      old @members
    }

  claim identical(@race, old @race)

  news = @seat(:person(client), name, now)
  advice = if @is_racing() {
    "A race is on. You can watch it, and play in the next.\n"
  } else {
    "Type start when everyone is here, or add NAME for a computer rival.\n"
  }

  news + [Message { to: client, text: advice }]
}

pub fn Room.add_computer(edit self, name: Str, level: Level, now: MonotonicTime) -> List<Message> {
  claim succeeds
    == (not (old self).is_racing()
      and Name.of(name) is some(valid)
      and (old self).may_seat(valid, now))
  claim if succeeds and Name.of(name) is some(valid) {
    @members == old @members + [Member { player: :computer(level), name: valid, pod: none }]
  } else {
    @members == old @members
  }

  claim identical(@race, old @race)

  if @is_racing() { fail Refusal.race_is_on }
  @seat(:computer(level), command.parse_name(name), now)
}

fn Room.seat(edit self, player: Player, name: Name, now: MonotonicTime) -> List<Message> {
  proved require player is :computer(_) or @members.all(member => member.player != player)

  if @members.size >= max_members { fail Refusal.room_full }
  if @members.any(member => member.name == name) { fail Refusal.name_taken }
  decision = @recent_joins.try_take(join_limit, now)
  proof rate_limit.take_keeps_well_formed(old @recent_joins, @recent_joins, join_limit, now, 1)
  if decision is :wait(_) { fail Refusal.too_many_joins }
  @members.push(Member { player, name })
  @tell_all("{name} joins. In the room: {@members.map(member => member.label()).join(", ")}.\n")
}

// Whether this client is the last person racing, and a computer is racing too.
spec fn Room.is_last_against_computers(self, client: ClientId) -> Bool {
  @is_racing()
    and (every member in @members {
      if member.player is :person(other) { (member.pod is not none) == (other == client) }
    })
    and any member in @members { member.player is :computer(_) and member.pod is not none }
}

pub fn Room.leave(edit self, client: ClientId) -> List<Message> {
  claim @members.map(member => member.player)
    == (old @members).map(member => member.player).filter(other => other != :person(client))

  // A watcher's leaving doesn't touch the race. A player's clears it only if it was over, or would
  // be left to computers.
  claim if (old self).member(client).pod is none {
    identical(@race, old @race)
  } else {
    (@race is none) == (not (old self).is_racing() or (old self).is_last_against_computers(client))
  }

  // Otherwise it goes on for the others, who keep their pods.
  claim if (old self).is_racing() and @race is not none {
    every member in @members { (old @members).has(member) }
  }

  claim if (old self).is_racing()
      and (old self).member(client).pod is some(leaving)
      and @race is some(after) {
    old @race is some(before) and after.is_after_forfeit(before, leaving)
  }

  @unseat(@member(client))
}

pub fn Room.remove_computer(edit self, name: Str) -> List<Message> {
  claim succeeds
    == (not (old self).is_racing()
      and any member in old @members { member.name == name and member.player is :computer(_) })
  claim if fails { identical(self, old self) }
  claim if succeeds {
    @members.map(member => member.name)
      == (old @members).map(member => member.name).filter(other => other != name)
  }

  if @is_racing() { fail Refusal.race_is_on }
  @unseat(
    @members.first_where(member => member.name == name and not member.is_person())
      else fail Refusal.no_such_computer
  )
}

fn Room.unseat(edit self, leaver: Member) -> List<Message> {
  proved require @members.has(leaver)
  claim @members.map(member => (member.name, member.player))
    == (old @members).filter(member => member != leaver).map(member => (member.name, member.player))

  was_racing = @is_racing()
  farewell = @tell_all("{leaver.name} leaves.\n")
  @members.retain(member => member.name != leaver.name)
  leaving = leaver.pod else return farewell
  is_called_off = was_racing and has_only_computers_racing(@members)
  if not is_called_off and edit @race is some(game) and not game.is_over() {
    events = game.withdraw(leaving)
    return farewell + @announce(events)
  }

  @race = none  // Even a finished race goes, since its result would name a player who's gone.
  for edit member in @members {
    member.pod = none
    member.key = none
  }

  if not is_called_off { return farewell }
  farewell + @tell_all("The race is called off. Type start for another.\n")
}

fn has_only_computers_racing(members: [Member]) -> Bool {
  members.any(member => member.pod is not none)
    and members.all(member => member.pod is none or not member.is_person())
}
