// Starting a race, and a person's moves in it.
part of room

// The members take their turns in the order that they joined.
pub fn Room.start(edit self, client: ClientId, seed: Seed) -> List<Message> {
  claim succeeds == not (old self).is_racing()
  claim if fails { identical(self, old self) }
  claim if succeeds {
    @members.size == (old @members).size and every at, member in @members {
      member.player == (old @members)[at].player
        and member.pod is some(pod)
        and Int(pod) == at
        and member.missed_days.is_empty()
        and member.recent_lines == (old @members)[at].recent_lines
    }
  }

  claim if succeeds {
    @race is some(game) and game.day == 1 and game.turn == :first
  }

  if @is_racing() { fail Refusal.race_is_on }
  var instructions = List<Message>()
  for at in 0..@members.size {
    @members[at].pod = Pod.all[at]
    @members[at].missed_days = []
    if @members[at].client() is some(to) {
      key = ResumeKey()
      instructions.push(Message { to, text: key.instructions(@name) })
      @members[at].key = key
    }
  }

  prove every pod: Pod {
    if Int(pod) < @members.size { @members[Int(pod)].pod == pod }
  }

  start = generate.new_sea(seed, PodCount(@members.size))
  prove every pod: Pod {
    start.whales.has(Whale { pod, number: 1 }) == (Int(pod) < @members.size)
  }

  @race = Race(start)
  @tell_all("{@member(client).name} starts a race on sea {seed}.\n") + instructions + @begin_turn()
}

// Whether it's the turn of this client's own pod.
spec fn Room.is_turn_of(self, client: ClientId) -> Bool {
  @race is some(game)
    and game.turn is some(pod)
    and any member in @members { member.client() == client and member.pod == pod }
}

pub fn Room.shove(edit self, client: ClientId, shove: Shove) -> List<Message> {
  claim succeeds
    == ((old self).is_turn_of(client)
      and old @race is some(before)
      and before.may_shove
      and before.sea.may_shove(shove.floe, shove.direction))
  claim if fails { identical(self, old self) }
  claim if succeeds {
    old @race is some(before)
      and @race is some(after)
      and after.is_after_shove(before, shove.floe, shove.direction)
  }

  claim @members == old @members

  pod = @pod_of(client)
  event = @game().shove(pod, shove.floe, shove.direction)
  @announce([event]) + [@view(client)]
}

// Whether the player whose turn it is may make this swim.
spec fn is_allowed(game: Race, swim: Swim) -> Bool {
  pod = game.turn else return false
  whale = Whale { pod, number: swim.number }
  (swim.pod else pod) == pod and not game.swum.has(whale) and game.sea.may_swim(whale, swim.to)
}

pub fn Room.swim(edit self, client: ClientId, swim: Swim) -> List<Message> {
  claim succeeds
    == ((old self).is_turn_of(client) and old @race is some(before) and is_allowed(before, swim))
  claim if fails { identical(self, old self) }
  claim if succeeds {
    old @race is some(before)
      and @race is some(after)
      and before.turn is some(pod)
      and after.is_after_swim(before, Whale { pod, number: swim.number }, swim.to)
  }

  claim @members == old @members

  pod = @pod_of(client)
  if swim.pod is some(named) and named != pod { fail Refusal.no_such_whale }

  edit game = @game()
  events = game.swim(Whale { pod, number: swim.number }, swim.to)
  swimmers = game.swimmers(pod)
  if swimmers.is_empty() {
    ending = game.end_turn(pod)
    return @announce(events + ending)
  }

  remaining = report.reach_lines(@game(), swimmers) + report.prompt(@game(), @players(), pod)
  @announce(events) + [Message { to: client, text: remaining }]
}

pub fn Room.end_turn(edit self, client: ClientId) -> List<Message> {
  claim succeeds == (old self).is_turn_of(client)
  claim if fails { identical(self, old self) }
  claim if succeeds {
    old @race is some(before) and @race is some(after) and after.is_after_turn(before)
  }

  claim @members == old @members

  pod = @pod_of(client)
  events = @game().end_turn(pod)
  @tell_all("{@member(client).name} ends the turn.\n") + @announce(events)
}

fn Room.pod_of(self, client: ClientId) -> Pod {
  if not @is_racing() { fail Refusal.no_race }
  @member(client).pod else fail Refusal.only_watching
}
