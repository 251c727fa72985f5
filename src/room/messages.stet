// Telling people the news, and showing them the sea.
part of room

// Marks where the named player's pod can go, or by default the client's own.
pub fn Room.look(self, client: ClientId, name: Name?) -> List<Message> {
  if @race is none { fail Refusal.no_race }
  wanted = name else return [@view(client)]
  shown =
    @members.first_where(member => member.name == wanted)?.pod else fail Refusal.no_such_player
  [@view(client, shown)]
}

// Only the client sees the result.
pub fn Room.preview(self, client: ClientId, shove: Shove) -> List<Message> {
  pod = @pod_of(client)
  var imagined = copy @game()
  event = imagined.shove(pod, shove.floe, shove.direction)
  text = report.view(imagined, @players(), pod)
    + "That's only a try. Nothing moves until {report.news(event, @players())}"
    + report.prompt(@game(), @players(), pod)
  [Message { to: client, text }]
}

fn Room.announce(edit self, events: [Event]) -> List<Message> {
  news = @tell_all(events.map(event => report.news(event, @players())).join(""))
  if not events.has(:turn_ended) or @moving_computer() is not none { return news }
  news + if @is_racing() { @begin_turn() } else { @show_all() }
}

fn Room.show_all(self) -> List<Message> { @present().map(client => @view(client)) }

// With no pod to show, it shows the reader's own, or for a watcher the one whose turn it is.
fn Room.view(self, reader: ClientId, shown: Pod? = none) -> Message {
  own = @member(reader).pod
  text = report.view(@game(), @players(), shown else own else @game().turn)
    + report.prompt(@game(), @players(), own)
  Message { to: reader, text }
}

fn Room.players(self) -> Players {
  Map.of_pairs(@members.filter_map(member => (try member.pod, Text(member.name))))
}

fn Member.label(self) -> Text {
  if @player is :computer(level) { "{@name} ({level.name})" } else { @name }
}

// The people here who aren't away.
pub fn Room.present(self) -> List<ClientId> {
  @members.filter_map(member => if member.is_away() { none } else { member.client() })
}

fn Room.tell_all(self, text: Str) -> List<Message> { @present().map(to => Message { to, text }) }
