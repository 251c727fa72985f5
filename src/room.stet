// A few players who race together. Each method returns what they should be told.
import ./command { Name }
import ./refusal { Refusal }

const max_members = 4

pub type ClientId = distinct Int
pub data Message { to: ClientId, text: Text }

data Member { client: ClientId, name: Name }

pub type Room { members: List<Member> = [] }

pub fn Room.new() -> Room { Room {} }

pub fn Room.is_empty(self) -> Bool { @members.is_empty() }

pub fn Room.join(edit self, client: ClientId, name: Name) -> List<Message> {
  if @members.size >= max_members { fail Refusal.room_full }
  if @members.any(member => member.name == name) { fail Refusal.name_taken }
  @members.push(Member { client, name })
  @tell_all("{name} joins. In the room: {@members.map(member => member.name).join(", ")}.\n")
}

pub fn Room.leave(edit self, client: ClientId) -> List<Message> {
  messages = @tell_all("{@member(client).name} leaves.\n")
  @members.retain(member => member.client != client)
  messages
}

fn Room.member(self, client: ClientId) -> read Member {
  @members.first_where(member => member.client == client)
    else panic("the client isn't in this room")
}

fn Room.tell_all(self, text: Str) -> List<Message> {
  @members.map(member => Message { to: member.client, text })
}
