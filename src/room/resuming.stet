// Racers who lose their connection, and come back with a key.
part of room

// Members hear of each resume, so those are limited as joins are. This limit is each player's own,
// so nobody else can use it up.
const resume_limit = WindowLimit { n: 20, per: 1m }

fn Member.has_key(self, typed: Str) -> Bool { @key is some(key) and key.fits(typed) }

pub fn Room.away_count(self) -> Int { @members.count(member => member.is_away()) }

pub fn Room.mark_away(edit self, client: ClientId, now: MonotonicTime) -> List<Message> {
  // Nothing changes but that this member is away: not the race, its clock or anyone's pod or key.
  claim identical(self, Room { ..old self, members: @members })
  claim @members.size == (old @members).size and every at, before in old @members {
    @members[at]
      == if before.client() == client { Member { ..before, away_since: now } } else { before }
  }

  @member(client).away_since = now
  @tell_all("{@member(client).name} has lost the connection.\n")
}

// Gives the client the place of the player whose key this is. If that player wasn't away, it also
// returns the connection that they had.
pub fn Room.resume(
  edit self,
  client: ClientId,
  key: Str,
  now: MonotonicTime,
) -> (ClientId?, List<Message>) {
  require @members.all(member => member.client() != client)
  claim succeeds
    == ((old self).is_racing()
      and (old @members).first_where(member => member.has_key(key)) is some(owner)
      and owner.recent_resumes.remaining(resume_limit, now) > 0)
  claim identical(self, Room { ..old self, members: @members })

  // Everyone keeps their pod, key, missed turns and count of lines, and their connection unless it
  // was their key that was given.
  claim @members.size == (old @members).size and every at, before in old @members {
    after = @members[at]
    after.name == before.name
      and after.pod == before.pod
      and after.key == before.key
      and after.missed_days == before.missed_days
      and after.recent_lines == before.recent_lines
      and if succeeds and after.client() == client {
        before.has_key(key)
          and not after.is_away()
          and result.0 == if before.is_away() { none } else { before.client() }
      } else {
        after.player == before.player and after.away_since == before.away_since
      }
  }

  claim if succeeds {
    any member in @members { member.client() == client }
  }

  // Nobody takes over a computer.
  claim every at, before in old @members {
    if before.player is :computer(_) { @members[at].player == before.player }
  }

  if not @is_racing() { fail Refusal.wrong_key }
  edit racer = @members.first_where(member => member.has_key(key)) else fail Refusal.wrong_key
  spec window = racer.recent_resumes
  decision = racer.recent_resumes.try_take(resume_limit, now)
  proof rate_limit.take_keeps_well_formed(window, racer.recent_resumes, resume_limit, now, 1)
  if decision is :wait(_) { fail Refusal.too_many_resumes }
  replaced = if racer.is_away() { none } else { racer.client() }
  racer.player = :person(client)
  racer.away_since = none
  (replaced, @tell_all("{@member(client).name} is back.\n") + [@view(client)])
}

// Once a race is over, its result has been told, and those who are away have nothing to come back
// to.
pub fn Room.dismiss_away_if_over(edit self) -> List<Message> {
  claim if (old self).is_racing() { identical(self, old self) } else { @away_count() == 0 }

  var messages = List<Message>()
  while not @is_racing() and @members.first_where(member => member.is_away()) is some(absent) {
    messages += @leave(absent.client() else panic("a computer is away"))
  }

  messages
}
