// A few players who race together. Each method returns what they should be told.
import rate_limit { Window, WindowLimit }
import ./command { Level, Name, Remark, Shove, Swim }
import ./computer
import ./generate { PodCount, Seed }
import ./race { Day, Event, Race }
import ./refusal { Refusal }
import ./report { Players }
import ./resume_key { ResumeKey }
import ./sea { Pod, Whale }

const max_members = 4

// Members hear of each join and leave, so with no limit a stranger could flood them off the server.
const join_limit = WindowLimit { n: 20, per: 1m }

// They hear of each resume too. This limit is each player's own, so nobody else can use it up.
const resume_limit = WindowLimit { n: 20, per: 1m }

// Talk holds up the news behind it, so with no limit a slow reader would hear of her turn too late.
const talk_limit = WindowLimit { n: 10, per: 30s }

pub type ClientId = distinct Int
pub data Message { to: ClientId, text: Text }

// What can run out of time: the turn, or the wait for a player who's away. A last chance is a turn
// that its player forfeits by missing.
pub type Timer = turn | last_chance(ClientId) | absence(ClientId)

// For a person who's away, the client is the connection that they lost.
type Player = person(ClientId) | computer(Level)

data Member {
  player: Player,
  name: Name,
  pod: Pod? = none,  // A member who joined after the race began has no pod, and watches.
  key: ResumeKey? = none,
  away_since: MonotonicTime? = none,
  missed_days: List<Day> = [],  // When their turn in this race ran out with no shove or swim.
  recent_resumes: Window = Window(),
  recent_lines: Window = Window(),
}

// A finished race stays until the next starts or one of its players leaves. One that's called off
// goes at once.
pub type Room {
  name: Name,
  members: List<Member> = [],
  race: Race? = none,
  turn_began: MonotonicTime? = none,  // Once a race is over, this is when it ended.
  recent_joins: Window = Window(),
}
  claim @members.size <= 4
  claim @recent_joins.is_well_formed(join_limit)
  claim every member in @members { member.recent_resumes.is_well_formed(resume_limit) }
  claim every member in @members { member.recent_lines.is_well_formed(talk_limit) }

  // Each person with a pod has a key. A computer has none, and is never away.
  claim every member in @members {
    if member.is_person() {
      (member.key is none) == (member.pod is none)
    } else {
      member.key is none and not member.is_away()
    }
  }

  // No two members share a connection, a name or a pod.
  claim every at, member in @members {
    every earlier in 0..at { member.is_apart_from(@members[earlier]) }
  }

  // The pods in the race, even a finished one, are those that the members have.
  claim every pod: Pod {
    (@race is some(game) and game.pods.has(pod)) == any member in @members { member.pod == pod }
  }

  // A race that's on has a person in it, at whose turn the computers have to stop.
  claim if @race is some(game) and game.turn is not none {
    any member in @members { member.player is :person(_) and member.pod is not none }
  }

  // A computer's turn is never found half played.
  claim if @race is some(game) and not game.may_shove {
    every member in @members {
      member.player is :person(_) or member.pod != game.turn or game.turn is none
    }
  }

spec fn Member.is_apart_from(self, other: Member) -> Bool {
  (not @is_person() or @player != other.player)
    and @name != other.name
    and (@pod is none or @pod != other.pod)
}

fn Member.client(self) -> ClientId? {
  if @player is :person(client) { client } else { none }
}

fn Member.is_person(self) -> Bool { @player is :person(_) }

fn Member.label(self) -> Text {
  if @player is :computer(level) { "{@name} ({level.name})" } else { @name }
}

fn Member.is_away(self) -> Bool { @away_since is not none }

fn Member.has_key(self, typed: Str) -> Bool { @key is some(key) and key.fits(typed) }

pub fn Room.new(name: Name) -> Room { Room { name } }

pub fn Room.has_person(self) -> Bool { @members.any(member => member.is_person()) }

fn Room.is_racing(self) -> Bool { @race is some(game) and not game.is_over() }

// The latest time at which a race was on here.
pub fn Room.last_raced(self, now: MonotonicTime) -> MonotonicTime? {
  if @is_racing() { now } else { @turn_began }
}

// Whether there's a place, the name is free, and the room has a join left this minute.
spec fn Room.may_seat(self, name: Name, now: MonotonicTime) -> Bool {
  @members.size < 4
    and (every member in @members { member.name != name })
    and @recent_joins.remaining(join_limit, now) > 0
}

pub fn Room.join(edit self, client: ClientId, name: Name, now: MonotonicTime) -> List<Message> {
  require @members.all(member => member.client() != client)
  claim succeeds == (old self).may_seat(name, now)
  claim @members
    == if succeeds {
      old @members + [Member { player: :person(client), name, pod: none }]
    } else {
      old @members
    }

  claim identical(@race, old @race)

  news = @seat(:person(client), name, now)
  advice = if @is_racing() {
    "A race is on. You can watch it, and play in the next.\n"
  } else {
    "Type start when everyone is here, or add NAME for a computer rival.\n"
  }

  news + [Message { to: client, text: advice }]
}

pub fn Room.add_computer(edit self, name: Str, level: Level, now: MonotonicTime) -> List<Message> {
  claim succeeds
    == (not (old self).is_racing()
      and Name.of(name) is some(valid)
      and (old self).may_seat(valid, now))
  claim if succeeds and Name.of(name) is some(valid) {
    @members == old @members + [Member { player: :computer(level), name: valid, pod: none }]
  } else {
    @members == old @members
  }

  claim identical(@race, old @race)

  if @is_racing() { fail Refusal.race_is_on }
  @seat(:computer(level), command.parse_name(name), now)
}

fn Room.seat(edit self, player: Player, name: Name, now: MonotonicTime) -> List<Message> {
  proved require player is :computer(_) or @members.all(member => member.player != player)

  if @members.size >= max_members { fail Refusal.room_full }
  if @members.any(member => member.name == name) { fail Refusal.name_taken }
  decision = @recent_joins.try_take(join_limit, now)
  proof rate_limit.take_keeps_well_formed(old @recent_joins, @recent_joins, join_limit, now, 1)
  if decision is :wait(_) { fail Refusal.too_many_joins }
  @members.push(Member { player, name })
  @tell_all("{name} joins. In the room: {@members.map(member => member.label()).join(", ")}.\n")
}

// Whether this client is the last person racing, and a computer is racing too.
spec fn Room.is_last_against_computers(self, client: ClientId) -> Bool {
  @is_racing()
    and (every member in @members {
      if member.player is :person(other) { (member.pod is not none) == (other == client) }
    })
    and any member in @members { member.player is :computer(_) and member.pod is not none }
}

pub fn Room.leave(edit self, client: ClientId) -> List<Message> {
  claim @members.map(member => member.player)
    == (old @members).map(member => member.player).filter(other => other != :person(client))

  // A watcher's leaving doesn't touch the race. A player's clears it only if it was over, or would
  // be left to computers.
  claim if (old self).member(client).pod is none {
    identical(@race, old @race)
  } else {
    (@race is none) == (not (old self).is_racing() or (old self).is_last_against_computers(client))
  }

  // Otherwise it goes on for the others, who keep their pods.
  claim if (old self).is_racing() and @race is not none {
    every member in @members { (old @members).has(member) }
  }

  claim if (old self).is_racing()
      and (old self).member(client).pod is some(leaving)
      and @race is some(after) {
    old @race is some(before) and after.is_after_forfeit(before, leaving)
  }

  @unseat(@member(client))
}

pub fn Room.remove_computer(edit self, name: Str) -> List<Message> {
  claim succeeds
    == (not (old self).is_racing()
      and any member in old @members { member.name == name and member.player is :computer(_) })
  claim if fails { identical(self, old self) }
  claim if succeeds {
    @members.map(member => member.name)
      == (old @members).map(member => member.name).filter(other => other != name)
  }

  if @is_racing() { fail Refusal.race_is_on }
  @unseat(
    @members.first_where(member => member.name == name and not member.is_person())
      else fail Refusal.no_such_computer
  )
}

fn Room.unseat(edit self, leaver: Member) -> List<Message> {
  proved require @members.has(leaver)
  claim @members.map(member => (member.name, member.player))
    == (old @members).filter(member => member != leaver).map(member => (member.name, member.player))

  was_racing = @is_racing()
  farewell = @tell_all("{leaver.name} leaves.\n")
  @members.retain(member => member.name != leaver.name)
  leaving = leaver.pod else return farewell
  is_called_off = was_racing and has_only_computers_racing(@members)
  if not is_called_off and edit @race is some(game) and not game.is_over() {
    events = game.withdraw(leaving)
    return farewell + @announce(events)
  }

  @race = none  // Even a finished race goes, since its result would name a player who's gone.
  for edit member in @members {
    member.pod = none
    member.key = none
  }

  if not is_called_off { return farewell }
  @turn_began = Clock.monotonic()
  farewell + @tell_all("The race is called off. Type start for another.\n")
}

fn has_only_computers_racing(members: [Member]) -> Bool {
  members.any(member => member.pod is not none)
    and members.all(member => member.pod is none or not member.is_person())
}

pub fn Room.is_racer(self, client: ClientId) -> Bool {
  @is_racing() and @member(client).pod is not none
}

pub fn Room.away_count(self) -> Int { @members.count(member => member.is_away()) }

pub fn Room.mark_away(edit self, client: ClientId, now: MonotonicTime) -> List<Message> {
  // Nothing changes but that this member is away: not the race, its clock or anyone's pod or key.
  claim identical(self, Room { ..old self, members: @members })
  claim @members.size == (old @members).size and every at, before in old @members {
    @members[at]
      == if before.client() == client { Member { ..before, away_since: now } } else { before }
  }

  @member(client).away_since = now
  @tell_all("{@member(client).name} has lost the connection.\n")
}

// Gives the client the place of the player whose key this is. If that player wasn't away, it also
// returns the connection that they had.
pub fn Room.resume(
  edit self,
  client: ClientId,
  key: Str,
  now: MonotonicTime,
) -> (ClientId?, List<Message>) {
  require @members.all(member => member.client() != client)
  claim succeeds
    == ((old self).is_racing()
      and (old @members).first_where(member => member.has_key(key)) is some(owner)
      and owner.recent_resumes.remaining(resume_limit, now) > 0)
  claim identical(self, Room { ..old self, members: @members })

  // Everyone keeps their pod, key, missed turns and count of lines, and their connection unless it
  // was their key that was given.
  claim @members.size == (old @members).size and every at, before in old @members {
    after = @members[at]
    after.name == before.name
      and after.pod == before.pod
      and after.key == before.key
      and after.missed_days == before.missed_days
      and after.recent_lines == before.recent_lines
      and if succeeds and after.client() == client {
        before.has_key(key)
          and not after.is_away()
          and result.0 == if before.is_away() { none } else { before.client() }
      } else {
        after.player == before.player and after.away_since == before.away_since
      }
  }

  claim if succeeds {
    any member in @members { member.client() == client }
  }

  // Nobody takes over a computer.
  claim every at, before in old @members {
    if before.player is :computer(_) { @members[at].player == before.player }
  }

  if not @is_racing() { fail Refusal.wrong_key }
  edit racer = @members.first_where(member => member.has_key(key)) else fail Refusal.wrong_key
  spec window = racer.recent_resumes
  decision = racer.recent_resumes.try_take(resume_limit, now)
  proof rate_limit.take_keeps_well_formed(window, racer.recent_resumes, resume_limit, now, 1)
  if decision is :wait(_) { fail Refusal.too_many_resumes }
  replaced = if racer.is_away() { none } else { racer.client() }
  racer.player = :person(client)
  racer.away_since = none
  (replaced, @tell_all("{@member(client).name} is back.\n") + [@view(client)])
}

// Once a race is over, its result has been told, and those who are away have nothing to come back
// to.
pub fn Room.dismiss_away_if_over(edit self) -> List<Message> {
  claim if (old self).is_racing() { identical(self, old self) } else { @away_count() == 0 }

  var messages = List<Message>()
  while not @is_racing() and @members.first_where(member => member.is_away()) is some(absent) {
    messages += @leave(absent.client() else panic("a computer is away"))
  }

  messages
}

// The members take their turns in the order that they joined.
pub fn Room.start(edit self, client: ClientId, seed: Seed) -> List<Message> {
  claim succeeds == not (old self).is_racing()
  claim if fails { identical(self, old self) }
  claim if succeeds {
    @members.size == (old @members).size and every at, member in @members {
      member.player == (old @members)[at].player
        and member.pod is some(pod)
        and Int(pod) == at
        and member.missed_days.is_empty()
        and member.recent_lines == (old @members)[at].recent_lines
    }
  }

  claim if succeeds {
    @race is some(game) and game.day == 1 and game.turn == :first
  }

  if @is_racing() { fail Refusal.race_is_on }
  var instructions = List<Message>()
  for at in 0..@members.size {
    @members[at].pod = Pod.all[at]
    @members[at].missed_days = []
    if @members[at].client() is some(to) {
      key = ResumeKey()
      instructions.push(Message { to, text: key.instructions(@name) })
      @members[at].key = key
    }
  }

  prove every pod: Pod {
    if Int(pod) < @members.size { @members[Int(pod)].pod == pod }
  }

  start = generate.new_sea(seed, PodCount(@members.size))
  prove every pod: Pod {
    start.whales.has(Whale { pod, number: 1 }) == (Int(pod) < @members.size)
  }

  @race = Race(start)
  @tell_all("{@member(client).name} starts a race on sea {seed}.\n") + instructions + @begin_turn()
}

// Marks where the named player's pod can go, or by default the client's own.
pub fn Room.look(self, client: ClientId, name: Name?) -> List<Message> {
  if @race is none { fail Refusal.no_race }
  wanted = name else return [@view(client)]
  shown =
    @members.first_where(member => member.name == wanted)?.pod else fail Refusal.no_such_player
  [@view(client, shown)]
}

// Only the client sees the result.
pub fn Room.preview(self, client: ClientId, shove: Shove) -> List<Message> {
  pod = @pod_of(client)
  var imagined = copy @game()
  event = imagined.shove(pod, shove.floe, shove.direction)
  text = report.view(imagined, @players(), pod)
    + "That's only a try. Nothing moves until {report.news(event, @players())}"
    + report.prompt(@game(), @players(), pod)
  [Message { to: client, text }]
}

// Whether nothing differs but this client's count of lines.
pub spec fn Room.is_after_talk(self, earlier: Room, client: ClientId) -> Bool {
  identical(self, Room { ..earlier, members: @members })
    and @members.size == earlier.members.size
    and every at, before in earlier.members {
      @members[at]
        == if before.player == :person(client) {
          Member { ..before, recent_lines: @members[at].recent_lines }
        } else {
          before
        }
    }
}

pub fn Room.say(edit self, client: ClientId, remark: Remark, now: MonotonicTime) -> List<Message> {
  // It's heard by the people here who aren't away, and by nobody else.
  claim if succeeds {
    every hearer: ClientId {
      (any message in result { message.to == hearer }) == any member in @members {
        member.player == :person(hearer) and member.away_since is none
      }
    }
  }

  claim if succeeds {
    every message in result { message.text == "{@member(client).name} says: {remark}\n" }
  }

  // The harm would be a second line, which could pass for anyone's.
  claim if succeeds {
    every message in result {
      every at in 0..message.text.size - 1 { message.text.bytes[at] >= ' ' }
    }
  }

  spec counted = (old self).member(client).recent_lines
  spec has_key =
    (old self).is_racing() and (old self).member(client).key is some(own) and own.is_in(remark)
  claim fails == (has_key or counted.remaining(talk_limit, now) <= 0)
  claim if has_key { fails :gives_away_key }
  claim if succeeds {
    @member(client).recent_lines.is_after_take(counted, talk_limit, now, 1)
  }

  // So it's no move, and uses up nobody else's lines.
  claim @is_after_talk(old self, client)

  is_racing = @is_racing()
  edit speaker = @member(client)
  if is_racing and speaker.key is some(key) and key.is_in(remark) { fail Refusal.gives_away_key }
  spec window = speaker.recent_lines
  decision = speaker.recent_lines.try_take(talk_limit, now)
  proof rate_limit.take_keeps_well_formed(window, speaker.recent_lines, talk_limit, now, 1)
  if decision is :wait(_) { fail Refusal.said_too_much }
  @tell_all("{@member(client).name} says: {remark}\n")
}

// Whether it's the turn of this client's own pod.
spec fn Room.is_turn_of(self, client: ClientId) -> Bool {
  @race is some(game)
    and game.turn is some(pod)
    and any member in @members { member.client() == client and member.pod == pod }
}

pub fn Room.shove(edit self, client: ClientId, shove: Shove) -> List<Message> {
  claim succeeds
    == ((old self).is_turn_of(client)
      and old @race is some(before)
      and before.may_shove
      and before.sea.may_shove(shove.floe, shove.direction))
  claim if fails { identical(self, old self) }
  claim if succeeds {
    old @race is some(before)
      and @race is some(after)
      and after.is_after_shove(before, shove.floe, shove.direction)
  }

  claim @members == old @members

  pod = @pod_of(client)
  event = @game().shove(pod, shove.floe, shove.direction)
  @announce([event]) + [@view(client)]
}

// Whether the player whose turn it is may make this swim.
spec fn is_allowed(game: Race, swim: Swim) -> Bool {
  pod = game.turn else return false
  whale = Whale { pod, number: swim.number }
  (swim.pod else pod) == pod and not game.swum.has(whale) and game.sea.may_swim(whale, swim.to)
}

pub fn Room.swim(edit self, client: ClientId, swim: Swim) -> List<Message> {
  claim succeeds
    == ((old self).is_turn_of(client) and old @race is some(before) and is_allowed(before, swim))
  claim if fails { identical(self, old self) }
  claim if succeeds {
    old @race is some(before)
      and @race is some(after)
      and before.turn is some(pod)
      and after.is_after_swim(before, Whale { pod, number: swim.number }, swim.to)
  }

  claim @members == old @members

  pod = @pod_of(client)
  if swim.pod is some(named) and named != pod { fail Refusal.no_such_whale }

  edit game = @game()
  events = game.swim(Whale { pod, number: swim.number }, swim.to)
  swimmers = game.swimmers(pod)
  if swimmers.is_empty() {
    ending = game.end_turn(pod)
    return @announce(events + ending)
  }

  remaining = report.reach_lines(@game(), swimmers) + report.prompt(@game(), @players(), pod)
  @announce(events) + [Message { to: client, text: remaining }]
}

pub fn Room.end_turn(edit self, client: ClientId) -> List<Message> {
  claim succeeds == (old self).is_turn_of(client)
  claim if fails { identical(self, old self) }
  claim if succeeds {
    old @race is some(before) and @race is some(after) and after.is_after_turn(before)
  }

  claim @members == old @members

  pod = @pod_of(client)
  events = @game().end_turn(pod)
  @tell_all("{@member(client).name} ends the turn.\n") + @announce(events)
}

// Plays each computer's turn as it comes, so the race never waits for one.
pub fn Room.play_computers(edit self) -> List<Message> {
  claim @members == old @members
  claim not @is_computers_turn()
  claim if not (old self).is_computers_turn() { identical(self, old self) }
  claim @has_left_people_alone(old self)

  // Every room waits meanwhile, so the harm would be to play on for days.
  claim if old @race is some(before) { @race is some(after) and after.day <= before.day + 1 }

  var messages = List<Message>()
  while @moving_computer() is some((pod, level)) {
    invariant @members == old @members and @has_left_people_alone(old self)
    invariant if old @race is some(before) and @race is some(game) and game.day != before.day {
      game.day == before.day + 1 and every member in @members {
        if member.player is :person(_) and member.pod is some(own) {
          game.turn is some(next) and Int(next) <= Int(own)
        }
      }
    }

    messages += @play_computer(pod, level)
  }

  messages
}

spec fn Room.is_computers_turn(self) -> Bool {
  @race is some(game)
    and game.turn is some(pod)
    and any member in @members { member.pod == pod and member.player is :computer(_) }
}

// Whether each person's whales are where they were, and have scored what they had.
spec fn Room.has_left_people_alone(self, earlier: Room) -> Bool {
  before = earlier.race else return @race is none
  @race is some(after) and every whale: Whale {
    if any member in @members { member.pod == whale.pod and member.player is :person(_) } {
      after.is_unmoved(before, whale)
    }
  }
}

fn Room.play_computer(edit self, pod: Pod, level: Level) -> List<Message> {
  proved require @race is some(game) and game.turn == pod and game.may_shove
  claim @members == old @members
  claim old @race is some(before)
    and @race is some(after)
    and after.is_turn_after(pod, before.day)
    and after.may_shove
    and every whale: Whale { whale.pod == pod or after.is_unmoved(before, whale) }

  edit game = @game()
  moves = computer.make_moves(edit game, pod, level)
  has_idle_whale = not game.swimmers(pod).is_empty()
  ending = game.end_turn(pod) catch _ { panic("a pod couldn't end its own turn") }
  var messages = @announce(moves)
  if has_idle_whale { messages += @tell_all("{@players()[pod]} ends the turn.\n") }
  messages + @announce(ending)
}

// The pod whose turn it is, and its level, if a computer plays it.
fn Room.moving_computer(self) -> (Pod, Level)? {
  pod = try @race?.turn
  :computer(level) = (try @members.first_where(member => member.pod == pod)).player else return none
  (pod, level)
}

spec fn Room.is_turn_overdue(self, now: MonotonicTime, turn_limit: Duration) -> Bool {
  @is_racing() and @turn_began is some(began) and now - began >= turn_limit
}

// Whether a racer with a whale still at sea has been away for the length of a turn.
spec fn Room.has_stayed_away(
  self,
  member: Member,
  now: MonotonicTime,
  turn_limit: Duration,
) -> Bool {
  @race is some(game)
    and not game.is_over()
    and (any whale, _ in game.sea.whales { member.pod == whale.pod })
    and member.away_since is some(since)
    and now - since >= turn_limit
}

// Whether it's this person's turn, they haven't shoved or swum in it, they missed their last two,
// and another person is in the room.
spec fn Room.is_missing_third_turn(self, client: ClientId) -> Bool {
  @race is some(game)
    and @is_turn_of(client)
    and game.may_shove
    and (any member in @members {
      member.player == :person(client)
        and (any day in member.missed_days { day == game.day - 1 })
        and any day in member.missed_days { day == game.day - 2 }
    })
    and any other in @members { other.player is :person(id) and id != client }
}

// The timer of the turn that's being played.
fn Room.turn_timer(self) -> Timer {
  claim result is not :absence(_)
  claim every client: ClientId {
    (result == :last_chance(client)) == @is_missing_third_turn(client)
  }

  game = @game()
  pod = game.turn else return :turn
  mover = @player_of(pod)
  client = mover.client() else return :turn
  has_missed_two = [1, 2].all(ago => mover.missed_days.any(day => day == game.day - ago))
  has_company = @members.any(member => member.is_person() and member.client() != client)
  if game.may_shove and has_missed_two and has_company { :last_chance(client) } else { :turn }
}

// Of the timers that have run out, this is the one that ran out first. The order matters, since the
// end of a turn can bring a whale home or end the race, and either saves a player who's away.
pub fn Room.overdue_timer(self, now: MonotonicTime, turn_limit: Duration) -> Timer? {
  // A player is put out only after a whole turn's absence, and never with every whale home.
  claim if result is some(:absence(client)) {
    any member in @members {
      member.client() == client and @has_stayed_away(member, now, turn_limit)
    }
  }

  // Or else it's as their third missed turn in a row runs out, and then they always are.
  claim if result is some(:last_chance(client)) {
    @is_turn_overdue(now, turn_limit) and @is_missing_third_turn(client)
  }

  claim if result is some(:turn) {
    @is_turn_overdue(now, turn_limit)
      and every client: ClientId { not @is_missing_third_turn(client) }
  }

  claim (result is none)
    == (not @is_turn_overdue(now, turn_limit)
      and every member in @members { not @has_stayed_away(member, now, turn_limit) })

  if not @is_racing() { return none }
  of_turn = @turn_timer()
  var timers: List<(Timer, MonotonicTime)> = [
    (of_turn, @turn_began else panic("a race has no clock")),
  ]
  for at, member in @members {
    invariant every each in timers {
      each.0 is :absence(_) or (each.0 == of_turn and @turn_began == each.1)
    }

    invariant every earlier in @members[..at] {
      if @has_stayed_away(earlier, now, turn_limit) {
        any each in timers { now - each.1 >= turn_limit }
      }
    }

    if member.player is :person(client)
        and member.away_since is some(since)
        and member.pod is some(pod)
        and not @game().is_home(pod) {
      timers.push((:absence(client), since))
    }
  }

  (timer, began) = try timers.min_by(each => each.1)
  if now - began >= turn_limit { timer } else { none }
}

pub fn Room.end_overdue_turn(edit self) -> List<Message> {
  // Running out of time costs a player the rest of one turn, and nothing more.
  claim old @race is some(before) and @race is some(after) and after.is_after_turn(before)

  // It's noted as missed if it had no shove or swim, and nothing else about any member changes.
  claim old @race is some(game)
    and @members.size == (old @members).size
    and every at, before in old @members {
      @members[at]
        == if before.pod == game.turn and game.may_shove {
          Member { ..before, missed_days: before.missed_days + [game.day] }
        } else {
          before
        }
    }

  pod = @game().turn else panic("a finished race is overdue")
  if @game().may_shove {
    day = @game().day
    @player_of(pod).missed_days.push(day)
  }

  events = @game().end_turn(pod) catch _ { panic("a pod couldn't end its own turn") }
  @tell_all("{@players()[pod]} is out of time.\n") + @announce(events)
}

fn Room.pod_of(self, client: ClientId) -> Pod {
  if not @is_racing() { fail Refusal.no_race }
  @member(client).pod else fail Refusal.only_watching
}

fn Room.game(self) -> edit Race { @race else panic("the room has no race") }

fn Room.announce(edit self, events: [Event]) -> List<Message> {
  news = @tell_all(events.map(event => report.news(event, @players())).join(""))
  if events.has(:turn_ended) and @moving_computer() is none { news + @begin_turn() } else { news }
}

// Starts the turn's clock, and shows everyone the sea.
fn Room.begin_turn(edit self) -> List<Message> {
  @turn_began = Clock.monotonic()
  @present().map(client => @view(client))
}

// With no pod to show, it shows the reader's own, or for a watcher the one whose turn it is.
fn Room.view(self, reader: ClientId, shown: Pod? = none) -> Message {
  own = @member(reader).pod
  text = report.view(@game(), @players(), shown else own else @game().turn)
    + report.prompt(@game(), @players(), own)
  Message { to: reader, text }
}

fn Room.players(self) -> Players {
  Map.of_pairs(@members.filter_map(member => (try member.pod, Text(member.name))))
}

fn Room.member(self, client: ClientId) -> edit Member {
  @members.first_where(member => member.client() == client)
    else panic("the client isn't in this room")
}

fn Room.player_of(self, pod: Pod) -> edit Member {
  @members.first_where(member => member.pod == pod) else panic("a pod has no player")
}

fn Room.present(self) -> List<ClientId> {
  @members.filter_map(member => if member.is_away() { none } else { member.client() })
}

fn Room.tell_all(self, text: Str) -> List<Message> { @present().map(to => Message { to, text }) }
