# Room to Breathe

A race of narwhals under pack ice, for one to four players, over TCP. All but one of them can be computers. Shove whole floes to open breathing cracks for your own pod, and to close those ahead of your rivals.

## Running it

    stet build
    tmp/main --listen 127.0.0.1:9000

`--turn-seconds N` sets the time for a turn, from 1 to 900. It's 300 by default. Each player connects with a line-by-line client, such as `nc 127.0.0.1 9000`, and joins the same room. Here's a first turn, played alone:

    join arctic ann
    start 1
    shove M west
    swim 1 c3
    swim 2 e4
    swim 3 h5

After that shove, the north-west corner of the map is:

        1  2  3  4  5  6  7  8  9 10 11 12

    a  () () () ~~ ~~ ~~ ~~ ~~ ~~ ~~ #####
         +--+  +-----------+  +--------+
    b  ()|@1|()|           |~~|        |~~
         |  |  |           |  |     +--+--
    c  ()|  |()|    L      |~~| D   |
         |  +--+--+  +-----+  |     |
    d  ()| M   |()|  |     |~~|     |    H
         |     |  +--+     |  |  +--+
    e  @2|     |()|    G   |~~|  |

`~~` is open water, `::` is water that freezes tonight if it's then an unused narrow crack, `//` is new ice and `##` is land. `()` and `(:` mark the breathing places that your pod can reach. Each floe has an outline and a letter. The pods are `@`, `&`, `%` and `$`, and here `@1` is under floe M.

| Command | What it does |
|-|-|
| `join ROOM NAME` | Enters a room, which is made if it's new |
| `resume ROOM KEY` | Takes your place in a race again, on a new connection |
| `add NAME [easy\|hard]` | Seats a computer in your room, easy by default |
| `remove NAME` | Takes a computer out of your room |
| `start [SEA]` | Races everyone in the room, on a random sea or one numbered 0 to 999999 |
| `look [NAME]` | Shows the map, and where your pod or a rival's can breathe |
| `shove FLOE WAY` | Nudges a floe north, east, south or west. The first letter will do |
| `try FLOE WAY` | Shows you what that shove would do, without making it |
| `swim WHALE CELL` | Swims whale 1, 2 or 3 to a cell |
| `end` | Ends your turn, which also ends once all your whales have swum |
| `say TEXT` | Tells everyone in your room, as in `ann says: TEXT` |
| `leave`, `quit`, `help` | Leaves the room, leaves the server, or lists the rules |

A refused command is answered by a line that begins with `No:`, and changes nothing.

## Talking

Any person in a room can type `say good luck` at any time, even while watching. Everyone who's there hears one line, `ann says: good luck`. It's no move, and the turn's clock runs on. The text can be in any script, in UTF-8, but can't have a control character such as a tab, and the whole line has to fit in 256 bytes. During a race, it's refused if it has your key in it.

You can say 10 lines in any 30 seconds. More get `No: you've said too much. Try again shortly.`, and nobody else hears them. The other refusals come first, and refused lines don't count. The count is your own. It lasts through a resume and a new race, and begins afresh when you join a room.

Nothing that's said is kept, so somebody who's away or joins later never hears it. Computers don't answer.

If a flood of talk comes faster than you can take it, you miss some of it. You still get all the news of the race, and you aren't dropped.

## Computer rivals

Between races, anyone in a room can type `add hal` or `add ivy hard` to seat a computer, and `remove hal` to take it out. A computer takes a name and one of the four places, and has its turn in the order of joining. It stays from race to race, until the room's last person leaves.

It plays by the same rules as you, as soon as its turn comes, and you hear its moves as you would anyone's. It never uses chance, so the same sea, seats and moves give the same race. If the last person racing forfeits, the race is called off, with no result. Any watchers hear `The race is called off. Type start for another.`, and the computers keep their places. Somebody who's away is still racing.

A whale's *best place* is the easternmost that it may swim to, and the northernmost in a tie. It's *stuck* if it has no place in a column east of its own.

**Easy** plays exactly so:
1. If a whale is stuck, it takes the lowest-numbered such whale, and makes the allowed shove that puts that whale's best place farthest east. Ties go to the first floe in the alphabet, then north, east, south, west. If no whale is stuck, or no shove frees that one, it doesn't shove.
2. Its whales go in order of number, each to its best place at that moment. One that's then stuck stays, unless it's under the ice.

**Hard** looks two swims ahead. A whale's *outlook* is the farthest column that it could get to in one swim, plus the farthest in two, if the ice stayed as it is and no other whale were in its way. The bay counts as column 26.
1. It tries every allowed shove, and makes the one that does most to raise its own pod's outlook and lower its rivals', if any does. Its own counts three times as much as the average rival's.
2. Its whales go from the easternmost back. Each enters the bay if it can, and otherwise takes the place with the best outlook, then the easternmost, then the northernmost. That may be where it is already.

In two-pod races on seas 0 to 99, once in each seat, hard beats a player who follows easy's rule in 187 of the 200.

## If you lose your connection

As a race starts, each player is told a line such as `resume arctic k3x9q0m2ab`, with a key of their own. Keep it to yourself, since anyone who types it takes over your pod. It works until you leave or the race ends.

If your connection drops, connect again and type that line. You carry on where you were, even in the middle of a turn. If the old connection is still open, it's closed.

Turns and their clock run while you're away. After the length of a turn you forfeit, unless all your whales are home. If the race ends first, you count in its result. `leave` and `quit` forfeit at once.

## If you miss your turns

A turn is *missed* if it runs out with no shove or swim accepted. If you miss a third or later turn in a row in one race, you're told `You've missed too many turns in a row.`, and forfeit as if you had typed `leave`. Your connection stays open. Talking, looking, trying and resuming don't break the row, but typing `end` in time does.

That only happens while another person is in the room, even one who's watching or away. Alone, or with only computers, you can miss as many as you like.

## If you fall behind

You're dropped if you read nothing for a minute while output waits, or if over 256 KB of news is waiting for you, beyond what your connection holds. Others' talk doesn't count toward that. What the others do in a whole race and the first day of the next comes to less, however fast they play. So if you pause for less than a minute and then catch up, you get all your news, in order.

## The rules

- Each player has three whales, and one turn a day. On it you may shove one floe, and then swim each whale once.
- **A shove** moves a floe by one cell, along with every floe in its way, and in theirs. If land or the edge of the sea blocks any of them, nothing moves. It's refused if it would leave any whale with no open water in reach.
- **A swim** is up to four cells, in steps north, east, south or west, under ice but around land. It ends in open water that has no whale in it.
- **A whale that a floe covers** has only two cells of breath, but may share a place with another whale. If it's still under the ice when its turn ends, it comes up by itself.
- **A narrow crack** is a cell of open water outside the bay, with ice, land or the edge on two opposite sides. It freezes after two nights in a row unused. It's in use if a whale is in it, or a covered whale could reach it. A floe crushes new ice, and leaves open water behind.
- **A whale that surfaces in the bay,** the last two columns, leaves the sea and scores: 20 on the first day, and one less on each day after.
- The race ends with the day on which a pod has all its whales in the bay, or with day 20. The best score wins, and a tie shares the win.

## What's proved

**The ice**
- Floes never overlap each other or land.
- A shove is accepted exactly when the rules above allow it, and the allowed shoves that are worked out for a player are exactly those. One that's blocked or refused changes nothing.
- A shove moves the nudged floe and just those in its way, each by one cell and in the same shape, and crushes just the frost that they cover. Swims, nights and players leaving move no floe.
- The frost comes once between days, and freezes exactly the narrow cracks that were unused for two nights in a row. It never closes over a whale, or any of the bay.

**The whales**
- Every whale always has open water within two cells, whatever the shoves and the frost do.
- A swim is allowed exactly when the rules above allow it, so none is longer than the whale's breath or crosses land. It puts the whale where it was sent. The breathing places that are worked out for a whale are exactly those it may swim to.
- When a turn ends, each of that pod's covered whales comes up within two cells, at the place that NOTES.md gives, and no other whale moves.
- A whale scores exactly when it surfaces in the bay, even if it came up by itself. It's then never at sea again.

**The race**
- A pod can shove, swim or end only on its turn. Until that turn ends it can't shove twice, shove after a swim, or swim a whale twice. Nothing that it does moves a rival's whale.
- Turns go round in the order of joining, and pass over a pod that has left. The day changes, and the race ends, exactly when the rules above say.
- A pod's score is the sum of its three whales' points. The winners are the pods with the best score of those still racing, if any of them has scored.
- A room has at most four members, with different names. Each pod in its race belongs to just one of them, and a member's move is accepted exactly when their own pod may make it. A player's leaving clears the race exactly when it was over or would be left to computers, and otherwise takes their pod out.
- A room carries out the move that it accepts, and ends the turn once the pod's last whale has swum. Unless it's a forfeit for missed turns, running out of time ends just that turn. A forfeit moves nobody else's whales.
- In the rules of a race, no shove, swim, end of a turn or forfeit can panic.

**Dropping and resuming**
- Marking a player as away, or taking them back, changes nothing in the race or its clock, and nobody's name, pod, key or missed turns.
- A room accepts a resume exactly when a race is on, the key is one of its players', and that player hasn't resumed too often in the last minute. The new connection takes that player's place, and nobody else's.
- A room finds a player to have been away too long only after the length of a turn, and never with all their whales home. It always finds a turn or an absence that has run out, if there's one.

**Missed turns**
- A room notes a turn that runs out as missed exactly when it had no shove or swim, and against its own player. A new race starts with none.
- When a turn has run out, a room finds that its player forfeits exactly when it had no shove or swim, their last two were missed, and another person is in the room. Putting them out is only tested.

**Computers**
- A computer's shove and swims are never refused, and choosing them can't panic. The race applies them by the same rules as a person's. Its turn moves no other pod's whale, and then passes to the pod that's next.
- A room that's asked to play its computers goes on until the turn is a person's or the race is over. It does nothing if the turn is a person's already.
- A race that's on always has a person in it, even if they're away. So the computers never play on past the next day.
- An easy computer's choice for a whale is its best place, or to stay exactly when it's stuck in open water.
- A room adds a computer exactly when no race is on, the name is valid and a person of that name could join. It removes one exactly when no race is on and a computer has that name, and everyone else stays.
- A computer has no key and is never away, and no resume takes its place.

**Talking**
- What you say is addressed to the people in your room who aren't away, and to nobody else.
- It's one line: your name, `says:` and your text, with no line feed inside it. A client may still wrap it, or break it at a Unicode line separator.
- A room accepts what you say exactly when it doesn't have your working key in it and your count has a line left, and then counts it. A resume or a new race leaves your count as it was.
- Talking changes nothing in any room but your own count, so no race, shove, swim or clock, and nobody else's lines.
- You're dropped for falling behind exactly when over 256 KB of news is waiting for you, and talk doesn't count toward that. That others can't cause so much news in a minute is only tested.

**Where the proofs stop.** They're about the rules in a race, and about how a room applies them. They don't cover the code around those, or show that a call ends. So these are only tested:
- Reading a line, and passing it on under the right player's name to the right room.
- Which text `say` accepts, that it's passed on as you typed it, and finding your key in it.
- Delivering talk, telling it apart from news, and leaving it out for somebody who can't keep up. Leaving it out needs a system that reports how much a client has yet to receive, as Linux and macOS do.
- Whether a connection's ending makes its player away or makes them leave, and closing a connection that has been replaced.
- That keys are random, and that each is shown only to its player.
- Starting the clocks and acting on them, which of two that have run out comes first, and sending away those who are still absent when a race ends.
- Asking a room to play its computers after each change, and ending the room when its last person leaves.
- That a computer plays at the level you asked for, and makes the moves that it chose. Which shove it picks, the order of its whales, where a hard one swims, and how well and how fast it plays. That it uses no clock and no random numbers is checked by the compiler.
- Dropping a connection that's silent for an hour, and the numbers in the limits on connections, joins, resumes, talk and players who are away.
- The layout of new seas, and which one a race is on.
- The map and the messages, including the places, shoves and scores as they're printed.

It's checked at run time that a new floe or whale is put on clear water, and that no connection is in a room twice.

test/play.py plays whole races against a separate referee written from the rules above, including rough ones in which whales are left under the ice and players hang up, resume and drop out. test/fill.py fills the server with 1,000 players, and 1,000 more who are away. test/computers.py has the same referee check 260 races with computers, compares easy's moves with its rule, and counts hard's wins. test/busy.py times a `look` while 50 rooms each race three hard computers, and as 490 racers leave at once. test/flood.py plays turns while two watchers talk without pause, and times a slow reader's turn in a flood. test/pause.py has a watcher read nothing through talk, a whole race and the first day of the next.

## Where things are

The rules use no network and no clock. Each of these files in src/ builds on those before it: **grid** (cells), **chart** (land and routes), **pack** (floes), **ice** (frost), **sea** (whales) and **race** (turns and scores). **generate** lays out a new sea, and **drawing** and **report** show a race. **command** parses a line, **outlook** and **computer** choose a computer's moves, **resume_key** makes a player's key, **room** and **lobby** hold the players, **outbox** holds what each has yet to be sent, and **talk** handles a connection.
