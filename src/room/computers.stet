// The computers' turns. computer.stet chooses their moves.
part of room

// Plays each computer's turn as it comes, so the race never waits for one.
pub fn Room.play_computers(edit self) -> List<Message> {
  claim @members == old @members
  claim not @is_computers_turn()
  claim if not (old self).is_computers_turn() { identical(self, old self) }
  claim @has_left_people_alone(old self)

  // Every room waits meanwhile, so the harm would be to play on for days.
  claim if old @race is some(before) { @race is some(after) and after.day <= before.day + 1 }

  var messages = List<Message>()
  while @moving_computer() is some((pod, level)) {
    invariant @members == old @members and @has_left_people_alone(old self)
    invariant if old @race is some(before) and @race is some(game) and game.day != before.day {
      game.day == before.day + 1 and every member in @members {
        if member.player is :person(_) and member.pod is some(own) {
          game.turn is some(next) and Int(next) <= Int(own)
        }
      }
    }

    messages += @play_computer(pod, level)
  }

  messages
}

spec fn Room.is_computers_turn(self) -> Bool {
  @race is some(game)
    and game.turn is some(pod)
    and any member in @members { member.pod == pod and member.player is :computer(_) }
}

// Whether each person's whales are where they were, and have scored what they had.
spec fn Room.has_left_people_alone(self, earlier: Room) -> Bool {
  before = earlier.race else return @race is none
  @race is some(after) and every whale: Whale {
    if any member in @members { member.pod == whale.pod and member.player is :person(_) } {
      after.is_unmoved(before, whale)
    }
  }
}

fn Room.play_computer(edit self, pod: Pod, level: Level) -> List<Message> {
  proved require @race is some(game) and game.turn == pod and game.may_shove
  claim @members == old @members
  claim old @race is some(before)
    and @race is some(after)
    and after.is_turn_after(pod, before.day)
    and after.may_shove
    and every whale: Whale { whale.pod == pod or after.is_unmoved(before, whale) }

  edit game = @game()
  moves = computer.make_moves(edit game, pod, level)
  has_idle_whale = not game.swimmers(pod).is_empty()
  ending = game.end_turn(pod) catch _ { panic("a pod couldn't end its own turn") }
  var messages = @announce(moves)
  if has_idle_whale { messages += @tell_all("{@players()[pod]} ends the turn.\n") }
  messages + @announce(ending)
}

// The pod whose turn it is, and its level, if a computer plays it.
fn Room.moving_computer(self) -> (Pod, Level)? {
  pod = try @race?.turn
  :computer(level) = (try @members.first_where(member => member.pod == pod)).player else return none
  (pod, level)
}
