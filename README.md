# Room to Breathe

Room to Breathe is a race of narwhals under pack ice, for one to four players. All but one of them can be computers. Each player leads a pod of three whales east across the sea to a bay. A whale can swim only so far before it needs open water, so you shove whole floes to open breathing cracks for your own pod, and to close those ahead of your rivals.

This program is the game's server. Players reach it over TCP with any line-by-line client.

## The rules

Each player has one turn a day, in the order that they joined the room. On your turn you may shove one floe, and then swim each of your whales once.

- **A shove** moves a floe by one cell, along with every floe in its way, and in theirs. It slides past any that are alongside or behind. If land or the edge of the sea blocks any of them, nothing moves. A shove is refused if it would leave any whale with no open water in reach.
- **A swim** is one dive of up to four cells, in steps north, east, south or west. It goes under ice but around land, and open water on the way doesn't make it longer. It ends in open water that has no whale in it.
- **A whale that a floe covers** has only two cells of breath, but may share a place with another whale. If it's still under the ice when its turn ends, it comes up by itself. It takes the place that's fewest rows and columns away, then the westernmost, then the northernmost.
- **A narrow crack** is a cell of open water outside the bay, with ice, land or the edge on two opposite sides. It freezes after two nights in a row unused. It's in use if a whale is in it, or a covered whale could reach it. A floe crushes new ice, and leaves open water behind.
- **A whale that surfaces in the bay,** which is the last two columns, leaves the sea and scores, even if it came up by itself. It gets 20 points on the first day, and one less on each day after.

The race ends with the day on which a pod has all its whales in the bay, or with day 20. The best score wins, and a tie shares the win. If nobody who's still racing has scored, nobody wins.

## Playing a race

Build the server and start it:

    stet build
    tmp/main --listen 127.0.0.1:9000

A turn lasts 300 seconds, unless you add `--turn-seconds N` with a number from 1 to 900. The server exits with 2 for a bad option, and with 1 if it can't listen. It saves nothing, so stopping it ends every race.

Each player connects, as with `nc 127.0.0.1 9000`, and joins the same room. Here ann plays her first turn against a computer. She types what follows each `>`, and `...` stands for lines that are left out. Your key will differ from hers.

```
> join arctic ann
ann joins. In the room: ann.
Type start when everyone is here, or add NAME for a computer rival.
> add hal
hal joins. In the room: ann, hal (easy).
> start 1
ann starts a race on sea 1.
If you lose your connection, type: resume arctic k3x9q0m2ab

Day 1 of 20. A whale that reaches the bay today scores 20.
                                                                     -bay-
    1  2  3  4  5  6  7  8  9 10 11 12 13 14 15 16 17 18 19 20 21 22 23 24

a  () () () () () ~~ ~~ ~~ ~~ ~~ ##### ~~ ~~ ~~ ~~ ~~ ~~ ~~ ~~ ~~ ~~ ~~ ~~  a
        +--+-----------+  +--------+     +--------------+-----------+
b  () @1|  |           |~~|        |~~ ~~|              |           |~~ ~~  b
        |  |           |  |     +--+--+  +--+           |           |
c  () &1|  |    L      |~~| D   |     |~~|  |    B      |       C   |~~ ~~  c
        |  +--+  +-----+  |     |     +--+  |  +-----+--+--+--+--+  |
d  () ()| M   |  |     |~~|     |    H   |  |  |~~ ~~|     |~~|  |  |~~ ~~  d
        |     +--+     |  |  +--+     +--+  +--+-----+  +--+  |  +--+
e  @2 ()|     |    G   |~~|  |        |        |     |  |~~ ~~|     |~~ ~~  e
        +-----+  +-----+  +--+--+-----+     +--+  +--+  |  +--+     |
f  &2 ()|     |  |     |########|       N   |    I|    J|~~|    A   |~~ ~~  f
        |     +--+     |        +--+  +-----+     |     |  +--+     |
g  () ()|    K   |     |~~ ~~ ~~ ~~|  |     |     |     |~~ ~~|     |~~ ~~  g
        |     +--+     +--+     +--+--+     |  +--+     |     +-----+
h  () @3|     |()|    E   |~~ ~~|       F   |  |~~|     |~~ ~~ ~~ ~~ ~~ ~~  h
        +-----+  +--+     |     +--+        +--+  +--+  |
i  () &3 () () () ~~|     |~~ ~~ ~~|        |~~ ~~ ##|  |~~ ~~ ~~ ~~ ~~ ~~  i
                    +-----+        +--------+      ##+--+
j  () () () () ~~ ~~ ~~ ~~ ~~ ~~ ~~ ~~ ~~ ~~ ~~ ~~ ##### ~~ ~~ ~~ ~~ ~~ ~~  j

    1  2  3  4  5  6  7  8  9 10 11 12 13 14 15 16 17 18 19 20 21 22 23 24
~~ water  :: freezing  () (: in reach  // new ice  ## land  @1 whale  A floe
ann has 0 points: @1 b2, @2 e1, @3 h2.
hal has 0 points: &1 c2, &2 f1, &3 i2.
@1 can reach a5 a4 a3 a2 d2 e2 f2 a1 b1 c1 d1
@2 can reach d2 e2 f2 g2 a1 b1 c1 d1 g1 h1 i1
@3 can reach h5 i5 i4 j4 i3 j3 d2 e2 f2 g2 j2 g1 h1 i1 j1
Shoves: A:nesw B:ne C:ne D:ew E:nsw F:es G:nsw H:ew I:e J:e
Shoves: K:nsw L:nsw M:nsw N:e
Your turn: shove, swim or end.
> shove M west
ann shoves M west.
...
a  () () () ~~ ~~ ~~ ~~ ~~ ~~ ~~ ##### ~~ ~~ ~~ ~~ ~~ ~~ ~~ ~~ ~~ ~~ ~~ ~~  a
     +--+  +-----------+  +--------+     +--------------+-----------+
b  ()|@1|()|           |~~|        |~~ ~~|              |           |~~ ~~  b
     |  |  |           |  |     +--+--+  +--+           |           |
c  ()|&1|()|    L      |~~| D   |     |~~|  |    B      |       C   |~~ ~~  c
     |  +--+--+  +-----+  |     |     +--+  |  +-----+--+--+--+--+  |
d  ()| M   |()|  |     |~~|     |    H   |  |  |~~ ~~|     |~~|  |  |~~ ~~  d
     |     |  +--+     |  |  +--+     +--+  +--+-----+  +--+  |  +--+
e  @2|     |()|    G   |~~|  |        |        |     |  |~~ ~~|     |~~ ~~  e
...
@1, under the ice, can reach a3 b3 c3 a2 a1 b1 c1
@2 can reach d4 e4 c3 f2 g2 a1 b1 c1 d1 g1 h1 i1
@3 can reach h5 i5 i4 j4 i3 j3 f2 g2 j2 g1 h1 i1 j1
Your turn: swim or end.
> swim 1 c3
@1 swims from b2 to c3.
@2 can reach d4 e4 f2 g2 a1 b1 c1 d1 g1 h1 i1
@3 can reach h5 i5 i4 j4 i3 j3 f2 g2 j2 g1 h1 i1 j1
Your turn: swim or end.
> swim 2 e4
@2 swims from e1 to e4.
@3 can reach h5 i5 i4 j4 i3 j3 f2 g2 j2 e1 g1 h1 i1 j1
Your turn: swim or end.
> swim 3 h5
@3 swims from h2 to h5.
&1 swims from c2 to b3.
&2 swims from f1 to f2.
&3 swims from i2 to i6.
Night falls.

Day 2 of 20. A whale that reaches the bay today scores 19.
...
Your turn: shove, swim or end.
```

On the map, `~~` is open water, `//` is new ice and `##` is land. `::` is water that freezes tonight if it's then an unused narrow crack. `()` and `(:` mark the breathing places that your pod can reach, in those two kinds of water. Each floe has an outline and a letter, and the pods are `@`, `&`, `%` and `$`. The lines that begin `Shoves:` give the ways that each floe may be shoved, so `B:ne` means north or east. Ann's shove opens a crack in column 3, and covers both `@1` and hal's `&1`.

| Command | What it does |
|-|-|
| `join ROOM NAME` | Enters a room, which is made if it's new |
| `resume ROOM KEY` | Takes your place in a race again, on a new connection |
| `add NAME [easy\|hard]` | Seats a computer in your room, easy by default |
| `remove NAME` | Takes a computer out of your room |
| `start [SEA]` | Races everyone in the room, on a random sea or one numbered 0 to 999999 |
| `look [NAME]` | Shows the map, and where your pod or a rival's can breathe |
| `shove FLOE WAY` | Nudges a floe north, east, south or west. The first letter will do |
| `try FLOE WAY` | Shows you what that shove would do, without making it |
| `swim WHALE CELL` | Swims whale 1, 2 or 3 to a cell |
| `end` | Ends your turn, which also ends once all your whales have swum |
| `say TEXT` | Tells everyone in your room, as in `ann says: TEXT` |
| `leave`, `quit`, `help` | Leaves the room, leaves the server, or lists the rules |

A refused command is answered by a line that begins with `No:`, and changes nothing. That includes a line that's mistyped or is over 256 bytes, and the connection stays open.

A room has four places. Anyone who knows its name may join it, and anyone in it may start a race. Somebody who joins during a race takes a place, watches, and plays in the next. If you type `leave` or `quit` during your race, you forfeit at once: your whales and your score are gone, and the others play on.

## Computer rivals

Between races, anyone in a room can type `add hal` or `add ivy hard` to seat a computer, and `remove hal` to take it out. A computer takes a name and one of the four places, and has its turn in the order of joining. It stays from race to race, until the room's last person leaves.

It plays by the same rules as you, as soon as its turn comes, and you hear its moves as you would anyone's. It never uses chance, so the same sea, seats and moves give the same race. If the last person racing against computers forfeits, the race is called off, with no result. Any watchers hear `The race is called off. Type start for another.`, and the computers keep their places.

A whale's *best place* is the easternmost that it may swim to, and the northernmost in a tie. It's *stuck* if it has no place in a column east of its own.

**Easy** plays exactly so:
1. If a whale is stuck, it takes the lowest-numbered such whale, and makes the allowed shove that puts that whale's best place farthest east. Ties go to the first floe in the alphabet, then north, east, south, west. If no whale is stuck, or no shove frees that one, it doesn't shove.
2. Its whales go in order of number, each to its best place at that moment. One that's then stuck stays, unless it's under the ice.

**Hard** looks two swims ahead. A whale's *outlook* is the farthest column that it could get to in one swim, plus the farthest in two, if the ice stayed as it is and no other whale were in its way. The bay counts as column 26.
1. It tries every allowed shove, and makes the one that does most to raise its own pod's outlook and lower its rivals', if any does. Its own counts three times as much as the average rival's.
2. Its whales go from the easternmost back. Each enters the bay if it can, and otherwise takes the place with the best outlook, then the easternmost, then the northernmost. That may be where it is already.

In two-pod races on seas 0 to 99, once in each seat, hard beats a player who follows easy's rule in 187 of the 200.

## Talking

Any person in a room can type `say good luck` at any time, even while watching. Everyone who's there hears one line, `ann says: good luck`. It's no move, and the turn's clock runs on. The text can be in any script, in UTF-8, but can't have a control character such as a tab. During a race, it's refused if it has your key in it, in capitals or not. Nothing that's said is kept, so somebody who's away or joins later never hears it. Computers don't answer.

You can say 10 lines in any 30 seconds. More get `No: you've said too much. Try again shortly.`, and nobody else hears them. The other refusals come first, and refused lines don't count. The count is your own. It lasts through a resume and a new race, and begins afresh when you join a room.

## If you lose your connection

As a race starts, each person in it is told a line such as `resume arctic k3x9q0m2ab`, with a key of their own. Keep it to yourself, since anyone who types it takes over your pod. It works until you leave or the race ends.

If your connection drops while you're racing, you're *away*. You're still in the race and the room, and you keep your pod, score, name and place. Connect again and type that line, and you carry on where you were, even in the middle of a turn. If the old connection is still open, it's closed. Somebody who isn't racing just leaves the room when their connection ends.

Turns and their clock run while you're away. After the length of a turn you forfeit, unless all your whales are home. If the race ends first, you count in its result, and then leave the room.

## If you miss your turns

A turn is *missed* if it runs out with no shove or swim accepted. If you miss a third or later turn in a row in one race, you're told `You've missed too many turns in a row.`, and forfeit as if you had typed `leave`. Your connection stays open. Talking, looking, trying and resuming don't break the row, but typing `end` in time does.

That only happens while another person is in the room, even one who's watching or away. If you're alone, or with only computers, you can miss as many as you like.

## If you fall behind or fall silent

You're dropped if you read nothing for a minute while output waits, or if over 256 KB of news is waiting for you, beyond what your connection holds. What the others do in a whole race and the first day of the next comes to less, however fast they play. So if you pause for less than a minute and then catch up, you get all your news, in order.

Others' talk doesn't count as news. If a flood of it comes faster than you can take it, you miss some of it, but you aren't dropped.

You're also dropped if you type nothing for an hour. That hour doesn't count while a race is on in your room. It starts afresh when the race ends or is called off, or when you're put out of it for missed turns.

## What's proved, and what's only tested

Stet's compiler proves some of these rules, which means that they hold for every sea and every order of moves. The rest are tested, which means that they held in all the cases that were tried.

The proofs cover what the game decides once it knows who asked for what. Reading your line, passing it on under your name, and sending the answers are only tested. So is all that's printed, such as the map, the scores and the lists of places and shoves. It isn't proved that the server always finishes working out an answer.

**The ice.** It's proved that floes never overlap each other or land, and that a shove is accepted exactly when the rules allow it. A shove moves the nudged floe and just those in its way, by one cell and in the same shape, and crushes just the frost that they cover. A refused one changes nothing, and no swim, night or forfeit moves a floe. Each night freezes exactly the cracks that the rules say, and never closes over a whale or the bay. How a new sea is laid out, and that you get the sea you asked for, are only tested.

**The whales.** It's proved that every whale always has open water within two cells, and that a swim is accepted exactly when the rules allow it, and puts the whale where you sent it. A whale that's still covered when its turn ends comes up where the rules say. A whale scores exactly when it surfaces in the bay, and only once.

**Turns and scores.** It's proved that you can move only on your turn, with at most one shove and then one swim for each whale, and that nothing you do moves a rival's whale. Your turn ends when you end it or your last whale has swum. Turns go round in the order of joining, and pass over anyone who has left. The day changes, the race ends, and the scores and winners are worked out exactly as the rules say.

**Joining and leaving.** It's proved that a room has at most four members, with different names, and that each pod belongs to just one of them. A watcher's leaving doesn't touch the race. A racer's leaving calls the race off exactly when only computers would be left in it, and otherwise moves nobody else's whales. That a room goes when its last person does is only tested.

**Computers.** It's proved that a computer can be added or removed only between races, that its moves are always ones that the rules allow, and that it moves only its own whales. A race that's on always has a person in it. Once the computers begin to play, they go on until the turn is a person's or the race is over, and never past the next day. An easy one chooses each whale's place as its second step says. Nobody can take a computer over with a key. The compiler also checks that it chooses its moves with no clock and no chance. That it plays as soon as its turn comes, makes the moves that it chose, follows the other steps given for its level, and plays well and quickly is only tested.

**Lost connections.** It's proved that going away and resuming change nothing in the race or its clock, and nobody's name, pod, key or missed turns. A resume is accepted exactly when the race is on, the key is a player's, and that player hasn't resumed too often. It takes over that player's place, and nobody else's. That a dropped connection makes you away, that your old one is closed when you resume, and that your key is random and shown only to you are only tested.

**Running out of time.** The verdicts on time are proved. You're judged to have been away too long only after the length of a turn, and never with all your whales home. You're judged to have missed too many turns exactly when the rule above says, and otherwise running out of time costs you just the rest of that turn. Starting the clocks, checking them each second, choosing between two that have both run out, and acting on a verdict are only tested. So is the hour of silence.

**Talking.** It's proved that what you say is addressed to just the people in your room who aren't away, as one line that begins with your name. (A client may still wrap it, or break it at a Unicode line separator.) Talking changes nothing in any room but your own count of lines, which a resume or a new race leaves as it was. Which text is accepted, that it's passed on as you typed it, and finding your key in it are only tested.

**Falling behind.** It's proved that you're judged to have too much waiting exactly when there's over 256 KB of news, however much talk there is. Telling others' talk from news is only tested, as is the promise that they can't cause so much news in a minute. So is leaving out talk for a slow reader, which needs a system that reports how much a client has yet to receive, as Linux and macOS do. The numbers in the limits on talk, joins, resumes, connections and players who are away are only tested too.

## For its next programmer

SPEC.md is the brief. NOTES.md has the rules that must always hold, and the finer ones that this page leaves out. `stet prove --thorough` proves the claims, and `stet test --thorough --scripts` runs every test. `stet prove --list-claims` gives the claims' exact words. Two rules are checked as the server runs: a new floe or whale is put on clear water, and no connection is in a room twice.

The game's rules use no network and no clock. Each of these files in src/ builds on those before it: **grid** (cells), **chart** (land and routes), **pack** (floes), **ice** (frost), **sea** (whales) and **race** (turns and scores). **generate** lays out a new sea, **drawing** and **report** show a race, and **outlook** and **computer** choose a computer's moves.

**command** parses a line, and **refusal** has the reasons for refusing one. **room** holds a few players and their race, and has a part in src/room/ for each of its jobs. **resume_key** makes a player's key. **lobby** holds all the rooms and connections, **outbox** holds what each connection has yet to be sent, and **session** handles one connection.

A module's tests are in it or beside it. The scenes in src/scenes/ run the whole server on a simulated network and clock, and one of them plays the example above. The scripts in test/ run the built server over real sockets:

- play.py plays whole races against referee.py, which is written separately from the rules above. In some, whales are left under the ice, and players hang up, resume and drop out.
- computers.py has that referee check 260 races with computers, compares easy's moves with its rule, and counts hard's wins.
- fill.py fills the server with 1,000 players, and 1,000 more who are away.
- busy.py times a `look` while 50 rooms each race three hard computers, and as 490 racers leave at once. It needs the optimized build that `--thorough` makes.
- flood.py plays turns while two watchers talk and rejoin without pause, and times a slow reader's turn in a flood.
- pause.py has a watcher read nothing through talk, a whole race and the first day of the next.
- narrow.py checks which talk reaches somebody who pauses on a connection that holds little.
