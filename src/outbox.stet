// What a client has yet to be sent. Others' talk is left out for a client who can't keep up.
// All else is news, which is never left out.

// A client that falls further behind than this is disconnected. It has to hold all that others can
// cause in a minute, since talk may have filled the connection. That's the 60 turns of a race that
// the client watches, and 4 of the next before their own turn stops it. A turn's news is under
// 3.5 KB, and a minute's joins and resumes are under 16 KB.
const max_news_size = 256 << 10
const max_talk_size = 64 << 10
const max_talk_piece_size = 4 << 10

pub const max_size = max_news_size + max_talk_size

pub type Kind = news | talk

// Whole lines of one kind. A piece of talk is sent or left out as a whole, so it's kept small.
pub data Piece { kind: Kind, text: Text }

pub type Outbox {
  pub readonly pieces: List<Piece> = [],
  pub readonly is_last: Bool = false,  // Whether the connection ends once these have been sent.
}

pub fn Outbox.new() -> Outbox { Outbox {} }

pub fn Outbox.add(edit self, kind: Kind, text: Str) {
  // No amount of talk ends a connection, or counts toward the news that does.
  claim @is_last
    == (old @is_last
      or (kind is :news and text != "" and (old self).size_of(:news) + text.size > 256 << 10))
  claim if kind is :talk { @size_of(:news) == (old self).size_of(:news) }

  if @is_last or text.is_empty() { return }
  size = @size_of(kind) + text.size
  match kind {
    :talk => if size <= max_talk_size { @append(:talk, text) }
    :news => {
      @is_last = size > max_news_size
      @append(:news, if @is_last { "You fell too far behind. Goodbye.\n" } else { text })
    }
  }
}

pub fn Outbox.close(edit self) { @is_last = true }

fn Outbox.size_of(self, kind: Kind) -> Int {
  @pieces.sum(piece => if piece.kind == kind { piece.text.size } else { 0 })
}

fn Outbox.append(edit self, kind: Kind, text: Str) {
  if edit @pieces.last() is some(last)
      and last.kind == kind
      and (kind is :news or last.text.size + text.size <= max_talk_piece_size) {
    last.text.add(text)
  } else {
    @pieces.push(Piece { kind, text })
  }
}

test "talk keeps its place among the news, and none follows a goodbye" {
  var outbox = Outbox()
  for (kind, text) in [(Kind.news, "a"), (:news, "b"), (:talk, "c"), (:talk, "d"), (:news, "e")] {
    outbox.add(kind, text)
  }

  outbox.close()
  outbox.add(:talk, "f")
  expect outbox.pieces.map(piece => "{piece.kind.name} {piece.text}")
    == ["news ab", "talk cd", "news e"]
}

test "an outbox holds 64 KB of talk in small pieces, which takes no space from the news" {
  var outbox = Outbox()
  for _ in 0..100 { outbox.add(:talk, "t".repeat(1024)) }
  expect outbox.pieces == List.filled(16, Piece { kind: :talk, text: "t".repeat(4096) })
  outbox.add(:news, "n".repeat(256 << 10))
  expect not outbox.is_last
}

test "an outbox that overflows ends with a goodbye" {
  var outbox = Outbox()
  for _ in 0..300 { outbox.add(:news, "x".repeat(1024)) }
  expect outbox.pieces
    == [Piece { kind: :news, text: "x".repeat(256 << 10) + "You fell too far behind. Goodbye.\n" }]
  expect outbox.is_last
}
