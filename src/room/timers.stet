// Turns and absences that run out of time.
part of room

// What can run out of time: the turn, or the wait for a player who's away. A last chance is a turn
// that its player forfeits by missing.
pub type Timer = turn | last_chance(ClientId) | absence(ClientId)

// Starts the turn's clock, and shows everyone the sea.
fn Room.begin_turn(edit self) -> List<Message> {
  @turn_began = Clock.monotonic()
  @show_all()
}

spec fn Room.is_turn_overdue(self, now: MonotonicTime, turn_limit: Duration) -> Bool {
  @is_racing() and @turn_began is some(began) and now - began >= turn_limit
}

// Whether a racer with a whale still at sea has been away for the length of a turn.
spec fn Room.has_stayed_away(
  self,
  member: Member,
  now: MonotonicTime,
  turn_limit: Duration,
) -> Bool {
  @race is some(game)
    and not game.is_over()
    and (any whale, _ in game.sea.whales { member.pod == whale.pod })
    and member.away_since is some(since)
    and now - since >= turn_limit
}

// Whether it's this person's turn, they haven't shoved or swum in it, they missed their last two,
// and another person is in the room.
spec fn Room.is_missing_third_turn(self, client: ClientId) -> Bool {
  @race is some(game)
    and @is_turn_of(client)
    and game.is_turn_fresh()
    and (any member in @members {
      member.player == :person(client)
        and (any day in member.missed_days { day == game.day - 1 })
        and any day in member.missed_days { day == game.day - 2 }
    })
    and any other in @members { other.player is :person(id) and id != client }
}

// The timer of the turn that's being played.
fn Room.turn_timer(self) -> Timer {
  claim result is not :absence(_)
  claim every client: ClientId {
    (result == :last_chance(client)) == @is_missing_third_turn(client)
  }

  game = @game()
  pod = game.turn else return :turn
  mover = @player_of(pod)
  client = mover.client() else return :turn
  has_missed_two = [1, 2].all(ago => mover.missed_days.any(day => day == game.day - ago))
  has_company = @members.any(member => member.is_person() and member.client() != client)
  is_last_chance = not game.has_moved() and has_missed_two and has_company
  if is_last_chance { :last_chance(client) } else { :turn }
}

// Of the timers that have run out, this is the one that ran out first. The order matters, since the
// end of a turn can bring a whale home or end the race, and either saves a player who's away.
pub fn Room.overdue_timer(self, now: MonotonicTime, turn_limit: Duration) -> Timer? {
  // A player is put out only after a whole turn's absence, and never with every whale home.
  claim if result is some(:absence(client)) {
    any member in @members {
      member.client() == client and @has_stayed_away(member, now, turn_limit)
    }
  }

  // Or else it's as their third missed turn in a row runs out, and then they always are.
  claim if result is some(:last_chance(client)) {
    @is_turn_overdue(now, turn_limit) and @is_missing_third_turn(client)
  }

  claim if result is some(:turn) {
    @is_turn_overdue(now, turn_limit)
      and every client: ClientId { not @is_missing_third_turn(client) }
  }

  claim (result is none)
    == (not @is_turn_overdue(now, turn_limit)
      and every member in @members { not @has_stayed_away(member, now, turn_limit) })

  if not @is_racing() { return none }
  of_turn = @turn_timer()
  var timers: List<(Timer, MonotonicTime)> = [
    (of_turn, @turn_began else panic("a race has no clock")),
  ]
  for at, member in @members {
    invariant every each in timers {
      each.0 is :absence(_) or (each.0 == of_turn and @turn_began == each.1)
    }

    invariant every earlier in @members[..at] {
      if @has_stayed_away(earlier, now, turn_limit) {
        any each in timers { now - each.1 >= turn_limit }
      }
    }

    if member.player is :person(client)
        and member.away_since is some(since)
        and member.pod is some(pod)
        and not @game().is_home(pod) {
      timers.push((:absence(client), since))
    }
  }

  (timer, began) = try timers.min_by(each => each.1)
  if now - began >= turn_limit { timer } else { none }
}

pub fn Room.expire(edit self, timer: Timer) -> List<Message> {
  match timer {
    :turn => @end_overdue_turn()
    :last_chance(client) => @put_out(client)
    :absence(client) => @leave(client)
  }
}

fn Room.put_out(edit self, client: ClientId) -> List<Message> {
  if @member(client).is_away() { return @leave(client) }
  [Message { to: client, text: "You've missed too many turns in a row.\n" }] + @leave(client)
}

fn Room.end_overdue_turn(edit self) -> List<Message> {
  // Running out of time costs a player the rest of one turn, and nothing more.
  claim old @race is some(before) and @race is some(after) and after.is_after_turn(before)

  // It's noted as missed if it had no shove or swim, and nothing else about any member changes.
  claim old @race is some(game)
    and @members.size == (old @members).size
    and every at, before in old @members {
      @members[at]
        == if before.pod == game.turn and game.is_turn_fresh() {
          Member { ..before, missed_days: before.missed_days + [game.day] }
        } else {
          before
        }
    }

  pod = @game().turn else panic("a finished race is overdue")
  if not @game().has_moved() {
    day = @game().day
    @player_of(pod).missed_days.push(day)
  }

  events = @game().end_turn(pod) catch _ { panic("a pod couldn't end its own turn") }
  @tell_all("{@players()[pod]} is out of time.\n") + @announce(events)
}
