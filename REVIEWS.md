# Reviews

Both bugs below have since been fixed, and so have the slow reader's lost turn, the stall of every room and the silent player. The other points stand.

## 2027-01-09, at 3102582 (after `say`)

### Bug: others' talk can get a listener dropped, and cost them news
It takes rivals who move at a script's speed, so people typing by hand won't meet it.

**Input.** Use ordinary sockets on the loopback address. A *full line* is `say` and 252 x's.
1. ann and bob join arctic, and ann types `start 1`. They read all that they're sent.
2. cy joins to watch, and reads nothing for about three seconds, until step 4 is done.
3. ann sends 1,000 full lines, ten at a time, waits a second, and sends 20 more.
4. At once, ann and bob each type `end` as their turn comes, for all 20 days. That takes under 0.1 s.

**The right answer.** cy may miss talk, but gets all 40 maps and the result, and stays in the room. README.md says of a flood, "You still get all the news of the race, and you aren't dropped", and NOTES.md says so too, "in a race or not". Without step 3, that's what happens, 5 times out of 5.

**What it did.** 5 times out of 5, cy got 32 maps and "You fell too far behind. Goodbye.", and the others heard "cy leaves." It also happened in some like runs where cy never stopped reading, at about 50 or 500 KB a second.

**It can drop a racer too,** against rule 9. Let ann and bob end five days before cy joins. After step 4, ann at once types `start 1`, so that cy is racing, and she and bob each type `end`. With step 3, cy was dropped before her first turn, and they heard "cy has lost the connection.", 5 times out of 5. Without it, she got "Your turn" every time.

### For the owner to decide
Each of these was seen. NOTES.md or the ticket allows it, but it could hurt a player.
1. **A stranger's flood can cost a slow reader her turn.** A watcher flooded a race with 60-second turns. A racer who read 2 KB a second was out of time 11 s before "Your turn" reached her. At 10 KB a second it came 17 s late, and with no flood, in about a second. Nobody can mute or remove a talker. Should there be a limit on talk?
2. **A listener who reads at full speed sometimes misses talk, and isn't told.** bob pasted 400 full lines. ann did nothing but read, with a 4 MB receive buffer, and heard only 323 in 4 runs of 8, though she heard all in 50 later runs. In one batch, she heard as few as 592 of 5,000 with an ordinary buffer. No paste of 300 lines or fewer lost any. NOTES.md lets talk go once 64 KB is waiting, but README.md says that you miss it when it's "faster than you can take it".
3. **A stranger who fills the server makes a dropped racer forfeit.** With the other connections held by clients that had each typed `look`, her `resume` got "The server is full", and she forfeited a turn's length later. And once 1,000 lone racers had hung up, the next racer to drop forfeited at once.
4. **A stranger can shut friends out of a room, or start its race.** Joining and leaving 18 times got the next friend refused for too many joins. Joining and typing `start` left the room in a race that its first member hadn't asked for.
5. **Talk can look like a line of its own.** U+2028 and U+202E are passed on. So is `say hi`, 68 spaces and `bob leaves.`, whose last words start a new row in an 80-column terminal.
6. **A racer can say most of her key.** Nine of its ten characters were passed on, and so was all of it with a space inside. The whole key was refused, in either case and after a resume.

### What else was tried, with no bug found
- `say` with control bytes, bad UTF-8, other scripts, odd spaces, and text like a command or a web request. Lines of 256 and 257 bytes, with and without a carriage return, split across packets, and one of 1 MB.
- Talk around `quit`, a half-closed connection and a resume. A turn's clock during its player's flood. A racer who read nothing for 150 s after a flood, and kept her place.
- 5,002 seas, each with a day played by three computers. About 160,000 random commands, drops and resumes from 48 clients with one-second turns, through about 700 race endings as the clients heard them.
- Endless streams of junk beside a `look`, stopping the server in a flood, and an old key after a restart.

The hour of silence was only read, and no real slow or lossy network was tried.

## 2027-01-09, at 722212a (a second look at the same code)

### Bug: rivals' moves alone can get a racer dropped, even before she has her key
This is like the bug above, but nobody talks. It takes rivals who move at a script's speed, and a connection that holds little, so people typing by hand won't meet it.

**Input.** Use the loopback address. Before cy connects, set her socket's `SO_RCVBUF` to 4096 and its `TCP_MAXSEG` to 1460.
1. ann, bob and di join arctic, and ann types `start 1`. They read all that they're sent.
2. They each type `end` for day 1.
3. cy joins to watch, and then reads nothing until step 5 is done, which is under half a second.
4. The three each type `end` as their turn comes, until the race is over.
5. ann at once types `start 1`, so that cy is racing, and the three each type `end`.

**The right answer.** cy gets "Your turn". Rule 9 says that nothing others type can send her news so fast that she's dropped from her race. NOTES.md does drop somebody who's 64 KB behind, but rule 9 is one that must always hold.

**What it did.** 5 times out of 5, cy got her key and then "You fell too far behind. Goodbye.", and the others heard "cy has lost the connection."

**Without step 2, she can't come back.** She was entered in the new race and dropped, but was never told her key, 5 times out of 5. With no key to resume by, she forfeits a turn's length later.

It didn't happen if she joined on day 3, read 50 KB a second, had an 8 KB buffer, or left out either socket option.

### For the owner to decide
Each of these was seen. No rule plainly forbids it, but it could hurt a player.
1. **A stranger can stall every room for over ten seconds, while the clocks run.** He took 980 connections, and in each of 490 rooms he added two hard computers, typed `start 448` and joined again to watch. Then all his racers typed `leave` at once. In other rooms, with 30-second turns, a shove sent with 9 s to spare got "ann is out of time." and "No: it isn't your turn.", 4 times out of 5. A lone racer's `end` cost her two turns, since it was taken for the next day's. Should there be a limit on races that only computers are playing?
2. **Somebody who sits silent can't be put out of a race.** One who joined and never typed again made the other racer wait out all 20 of his turns, which would be 100 minutes by default. She can only give up the race and use another room.
3. **A racer who's away as the race ends is never told the result.** Her `resume` gets "that key doesn't fit a race in that room.", as if she'd mistyped it. The others are told, but their `look` then gets "no race is on".

### What else was tried, with no bug found
- The hour of silence, on a real clock for 67 minutes, with 17 connections: in no room, racing, watching, hearing talk, with half a line typed, and with a race that began or ended during the hour. Each was dropped on time or kept, as NOTES.md says.
- 616 races against hard computers, whose 10,364 turns all matched README.md's rule for hard, written out afresh. In those races, 15,651 `try`s, each `look NAME` and a watcher's map agreed with the referee. Four runs of the server gave the same 60 races.
- All 1,000,000 seas start, with a shove allowed and somewhere for each of a lone pod's whales to swim. A hard computer scored on each of the first 1,000. Memory stayed level through those starts, and through 60,000 racers whose connections were reset.
- Web requests with addresses of up to 2 MB, and split across packets. Telnet's opening bytes, odd numbers and cells, and bad options.
- The limits on joins and resumes across the edge of a minute, a server with 256 file descriptors, a racer who stops reading and then resumes, and a server paused for ten seconds.
- Rooms that type `end` far ahead against three hard computers. The slowest `look` elsewhere took 0.08 s with 50 of them, and 1.5 s with 990. Resumes still got in.

No real slow or lossy network was tried, nor a connection that dies without closing.
