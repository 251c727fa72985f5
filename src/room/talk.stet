// What people say to the room.
part of room

// Talk holds up the news behind it, so with no limit a slow reader would hear of her turn too late.
const talk_limit = WindowLimit { n: 10, per: 30s }

// Whether nothing differs but this client's count of lines.
pub spec fn Room.is_after_talk(self, earlier: Room, client: ClientId) -> Bool {
  identical(self, Room { ..earlier, members: @members })
    and @members.size == earlier.members.size
    and every at, before in earlier.members {
      @members[at]
        == if before.player == :person(client) {
          Member { ..before, recent_lines: @members[at].recent_lines }
        } else {
          before
        }
    }
}

pub fn Room.say(edit self, client: ClientId, remark: Remark, now: MonotonicTime) -> List<Message> {
  // It's heard by the people here who aren't away, and by nobody else.
  claim if succeeds {
    every hearer: ClientId {
      (any message in result { message.to == hearer }) == any member in @members {
        member.player == :person(hearer) and member.away_since is none
      }
    }
  }

  claim if succeeds {
    every message in result { message.text == "{@member(client).name} says: {remark}\n" }
  }

  // The harm would be a second line, which could pass for anyone's.
  claim if succeeds {
    every message in result {
      every at in 0..message.text.size - 1 { message.text.bytes[at] >= ' ' }
    }
  }

  spec counted = (old self).member(client).recent_lines
  spec has_key =
    (old self).is_racing() and (old self).member(client).key is some(own) and own.is_in(remark)
  claim fails == (has_key or counted.remaining(talk_limit, now) <= 0)
  claim if has_key { fails :gives_away_key }
  claim if succeeds {
    @member(client).recent_lines.is_after_take(counted, talk_limit, now, 1)
  }

  // So it's no move, and uses up nobody else's lines.
  claim @is_after_talk(old self, client)

  is_racing = @is_racing()
  edit speaker = @member(client)
  if is_racing and speaker.key is some(key) and key.is_in(remark) { fail Refusal.gives_away_key }
  spec window = speaker.recent_lines
  decision = speaker.recent_lines.try_take(talk_limit, now)
  proof rate_limit.take_keeps_well_formed(window, speaker.recent_lines, talk_limit, now, 1)
  if decision is :wait(_) { fail Refusal.said_too_much }
  @tell_all("{@member(client).name} says: {remark}\n")
}
