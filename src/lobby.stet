// The state that all connections share: the rooms, and what each client has yet to be sent. A
// change runs on a draft, so if it's refused or panics, the state stays as it was.
import shared_state { SharedState, Table, Tx, Visitor }
import tasks
import ./command { Command, Name, Remark }
import ./generate { Seed }
import ./outbox { Kind, Outbox }
import ./refusal { Refusal }
import ./room { ClientId, Message, Room }

const max_away = 1000
const output_added = tasks.Notify.new()

data Client {
  outbox: Outbox = Outbox(),
  room: Name? = none,
  race_ended_at: MonotonicTime? = none,  // When they last stopped playing or watching a race.
}

pub shared port Shared = SharedState<Lobby>

// A room lasts only while it has a person, who has a connection or is away, and both are limited.
pub type Lobby {
  clients: Table<ClientId, Client> = Table(),
  rooms: Table<Name, Room> = Table(),
  connection_count: Int = 0,
  turn_limit: Duration,
}

fn Lobby.visit_tables(edit self, edit visitor: Visitor) {
  @clients.visit(edit visitor)
  @rooms.visit(edit visitor)
}

pub fn new(turn_limit: Duration) -> SharedState<Lobby> {
  shared_state.new(Lobby { turn_limit }, Lobby.visit_tables)
}

// Ends the turns and the absences that have gone on too long, so that nobody can hold up a race.
pub fn keep_time() {
  while tasks.sleep(1s) is :woke {
    now = Clock.monotonic()
    for room_name in shared_state.read(Shared, state => state.overdue_rooms(now)) {
      tasks.isolated(
        () => shared_state.change(Shared, (state, tx) => state.run_timers(edit tx, room_name, now))
      ) catch why {
        Log.line("couldn't run a room's timers: {why}")
      }
    }
  }
}

fn Lobby.overdue_rooms(self, now: MonotonicTime) -> List<Name> {
  @rooms.keys_where((_, place) => place.overdue_timer(now, @turn_limit) is not none)
}

// A player may have moved, or the room may have emptied, since it was found to be overdue.
fn Lobby.run_timers(edit self, edit tx: Tx, room_name: Name, now: MonotonicTime) {
  while @rooms.get(room_name)?.overdue_timer(now, @turn_limit) is some(timer) {
    @change_room(edit tx, room_name, place => place.expire(timer))
  }
}

pub fn Lobby.connect(edit self) -> ClientId {
  @connection_count += 1
  client = ClientId(@connection_count)
  @clients.put(client, Client {})
  client
}

pub fn Lobby.disconnect(edit self, edit tx: Tx, client: ClientId) {
  if @clients.at(client).room is some(room_name) {
    if @rooms.at(room_name).is_racer(client) and @away_count() < max_away {
      @change_room(edit tx, room_name, place => place.mark_away(client, Clock.monotonic()))
    } else {
      @leave(edit tx, client, room_name)
    }
  }

  @clients.remove(client)
}

fn Lobby.away_count(self) -> Int {
  var count = 0
  @rooms.each((_, place) => { count += place.away_count() })
  count
}

pub fn Lobby.run(edit self, edit tx: Tx, client: ClientId, request: Command) fails Refusal {
  // A line can arrive just as its connection is told goodbye, and mustn't take a pod back.
  if @clients.at(client).outbox.is_last { return }

  match request {
    :help => @tell(edit tx, client, command.help_text)
    :quit => {
      @tell_last(edit tx, client, "Goodbye.\n")
      if @clients.at(client).room is some(room_name) { @leave(edit tx, client, room_name) }
    }
    :join(room_name, name) => @join(edit tx, client, room_name, name)
    :resume(room, key) => @resume(edit tx, client, room, key)
    :leave => @leave(edit tx, client, @room_of(client))
    :say(remark) => @say(edit tx, client, remark)
    :add(name, level) => @change_room(
      edit tx,
      @room_of(client),
      place => place.add_computer(name, level, Clock.monotonic()),
    )
    :remove(name) => @change_room(edit tx, @room_of(client), place => place.remove_computer(name))
    :start(chosen) => {
      seed = chosen else Seed(Random.below(generate.seed_count))
      @change_room(edit tx, @room_of(client), place => place.start(client, seed))
    }
    :look(name) => @deliver(edit tx, @rooms.at(@room_of(client)).look(client, name))
    :preview(shove) => @deliver(edit tx, @rooms.at(@room_of(client)).preview(client, shove))
    :shove(shove) => @change_room(edit tx, @room_of(client), place => place.shove(client, shove))
    :swim(swim) => @change_room(edit tx, @room_of(client), place => place.swim(client, swim))
    :end => @change_room(edit tx, @room_of(client), place => place.end_turn(client))
  }
}

fn Lobby.room_of(self, client: ClientId) -> Name {
  @clients.at(client).room else fail Refusal.not_in_a_room
}

// Changes a room, and delivers the news. Whatever can begin a turn, end a race or take somebody out
// of a room has to go through here.
fn Lobby.change_room<E>(
  edit self,
  edit tx: Tx,
  room_name: Name,
  action: fn(edit Room) -> List<Message> fails E,
) fails E {
  edit place = @rooms.at_to_edit(room_name)
  was_racing = place.is_racing()
  were_present = place.present()
  news = action(edit place)
  computers_news = place.play_computers()
  farewells = place.dismiss_away_if_over()

  present = place.present()
  for client in were_present {
    has_gone = not present.has(client)
    if has_gone { @clients.at_to_edit(client).room = none }
    if was_racing and (has_gone or not place.is_racing()) {
      @clients.at_to_edit(client).race_ended_at = Clock.monotonic()
    }
  }

  if not place.has_person() { @rooms.remove(room_name) }
  @deliver(edit tx, news + computers_news + farewells)
}

fn Lobby.join(edit self, edit tx: Tx, client: ClientId, room_name: Name, name: Name) {
  if @clients.at(client).room is not none { fail Refusal.in_a_room }

  // allow(slow-guard): a room has at most four members.
  messages = @rooms.get_or_insert(room_name, Room(room_name)).join(client, name, Clock.monotonic())
  @clients.at_to_edit(client).room = room_name
  @deliver(edit tx, messages)
}

fn Lobby.resume(edit self, edit tx: Tx, client: ClientId, room: Str, key: Str) {
  if @clients.at(client).room is not none { fail Refusal.in_a_room }
  room_name = Name.of(room) else fail Refusal.wrong_key
  edit place = @rooms.get_to_edit(room_name) else fail Refusal.wrong_key

  // allow(slow-guard): a room has at most four members.
  (replaced, messages) = place.resume(client, key, Clock.monotonic())
  if replaced is some(previous) {
    @clients.at_to_edit(previous).room = none
    @tell_last(edit tx, previous, "You've resumed elsewhere. Goodbye.\n")
  }

  @clients.at_to_edit(client).room = room_name
  @deliver(edit tx, messages)
}

fn Lobby.leave(edit self, edit tx: Tx, client: ClientId, room_name: Name) {
  @change_room(edit tx, room_name, place => place.leave(client))
}

// The speaker's own line is the reply to their command, so it's news.
fn Lobby.say(edit self, edit tx: Tx, client: ClientId, remark: Remark) {
  claim every name: Name {
    before = (old @rooms).get(name)
    @rooms.has(name) == (before is not none)
      and if before is some(earlier) and @rooms.get(name) is some(place) {
        place.is_after_talk(earlier, client)
      }
  }

  room_name = @room_of(client)
  messages = @rooms.at_to_edit(room_name).say(client, remark, Clock.monotonic())
  for message in messages {
    @tell(edit tx, message.to, message.text, if message.to == client { :news } else { :talk })
  }
}

fn Lobby.deliver(edit self, edit tx: Tx, messages: [Message]) {
  for message in messages { @tell(edit tx, message.to, message.text) }
}

pub fn Lobby.tell(edit self, edit tx: Tx, client: ClientId, text: Str, kind: Kind = :news) {
  @clients.at_to_edit(client).outbox.add(kind, text)
  tx.wake_all(output_signal(client))
}

fn Lobby.tell_last(edit self, edit tx: Tx, client: ClientId, text: Str) {
  @tell(edit tx, client, text)
  @clients.at_to_edit(client).outbox.close()
}

// Wakes a client's task when something is added to its outbox.
pub fn output_signal(client: ClientId) -> tasks.Notify { output_added.derive(Int(client)) }

// The latest time at which the client was playing or watching a race.
pub fn Lobby.last_raced(self, client: ClientId, now: MonotonicTime) -> MonotonicTime? {
  is_racing = @clients.at(client).room is some(room_name) and @rooms.at(room_name).is_racing()
  if is_racing { now } else { @clients.at(client).race_ended_at }
}

pub fn Lobby.has_output(self, client: ClientId) -> Bool {
  not @clients.at(client).outbox.pieces.is_empty()
}

pub fn Lobby.take_outbox(edit self, client: ClientId) -> Outbox {
  replace(edit @clients.at_to_edit(client).outbox, Outbox())
}
