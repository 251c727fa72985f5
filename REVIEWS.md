# Reviews

## 2027-01-09, at 3102582 (after `say`)

### Bug: others' talk can get a listener dropped, and cost them news
It takes rivals who move at a script's speed, so people typing by hand won't meet it.

**Input.** Use ordinary sockets on the loopback address. A *full line* is `say` and 252 x's.
1. ann and bob join arctic, and ann types `start 1`. They read all that they're sent.
2. cy joins to watch, and reads nothing for about three seconds, until step 4 is done.
3. ann sends 1,000 full lines, ten at a time, waits a second, and sends 20 more.
4. At once, ann and bob each type `end` as their turn comes, for all 20 days. That takes under 0.1 s.

**The right answer.** cy may miss talk, but gets all 40 maps and the result, and stays in the room. README.md says of a flood, "You still get all the news of the race, and you aren't dropped", and NOTES.md says so too, "in a race or not". Without step 3, that's what happens, 5 times out of 5.

**What it did.** 5 times out of 5, cy got 32 maps and "You fell too far behind. Goodbye.", and the others heard "cy leaves." It also happened in some like runs where cy never stopped reading, at about 50 or 500 KB a second.

**It can drop a racer too,** against rule 9. Let ann and bob end five days before cy joins. After step 4, ann at once types `start 1`, so that cy is racing, and she and bob each type `end`. With step 3, cy was dropped before her first turn, and they heard "cy has lost the connection.", 5 times out of 5. Without it, she got "Your turn" every time.

### For the owner to decide
Each of these was seen. NOTES.md or the ticket allows it, but it could hurt a player.
1. **A stranger's flood can cost a slow reader her turn.** A watcher flooded a race with 60-second turns. A racer who read 2 KB a second was out of time 11 s before "Your turn" reached her. At 10 KB a second it came 17 s late, and with no flood, in about a second. Nobody can mute or remove a talker. Should there be a limit on talk?
2. **A listener who reads at full speed sometimes misses talk, and isn't told.** bob pasted 400 full lines. ann did nothing but read, with a 4 MB receive buffer, and heard only 323 in 4 runs of 8, though she heard all in 50 later runs. In one batch, she heard as few as 592 of 5,000 with an ordinary buffer. No paste of 300 lines or fewer lost any. NOTES.md lets talk go once 64 KB is waiting, but README.md says that you miss it when it's "faster than you can take it".
3. **A stranger who fills the server makes a dropped racer forfeit.** With the other connections held by clients that had each typed `look`, her `resume` got "The server is full", and she forfeited a turn's length later. And once 1,000 lone racers had hung up, the next racer to drop forfeited at once.
4. **A stranger can shut friends out of a room, or start its race.** Joining and leaving 18 times got the next friend refused for too many joins. Joining and typing `start` left the room in a race that its first member hadn't asked for.
5. **Talk can look like a line of its own.** U+2028 and U+202E are passed on. So is `say hi`, 68 spaces and `bob leaves.`, whose last words start a new row in an 80-column terminal.
6. **A racer can say most of her key.** Nine of its ten characters were passed on, and so was all of it with a space inside. The whole key was refused, in either case and after a resume.

### What else was tried, with no bug found
- `say` with control bytes, bad UTF-8, other scripts, odd spaces, and text like a command or a web request. Lines of 256 and 257 bytes, with and without a carriage return, split across packets, and one of 1 MB.
- Talk around `quit`, a half-closed connection and a resume. A turn's clock during its player's flood. A racer who read nothing for 150 s after a flood, and kept her place.
- 5,002 seas, each with a day played by three computers. About 160,000 random commands, drops and resumes from 48 clients with one-second turns, through about 700 race endings as the clients heard them.
- Endless streams of junk beside a `look`, stopping the server in a flood, and an old key after a restart.

The hour of silence was only read, and no real slow or lossy network was tried.
