# Notes

## Open questions about the spec
None.

## Rules that must always hold
1. Floes keep their shapes, and never overlap each other or land.
2. A shove moves the nudged floe and those in its way by one cell, and no others. If land blocks any of them, nothing moves.
3. No whale swims farther than its breath, or through land, and every swim ends in open water.
4. Every whale always has open water in reach. Neither a shove nor the frost takes the last of it.
5. I move only on my turn, with one shove and one swim for each whale, and nobody else moves my whales.
6. A whale scores once, when it arrives in the far bay.
7. No whale of mine is still under the ice when my turn is over.
8. Each pod that's racing has one turn a day, and one that has left can't hold up the race or win it.
9. Nothing that others type, move or say gets me dropped or costs me news of my race, so long as I pause for less than a minute and then catch up, with turns of a minute or more.
10. Nobody else is shown my key, and only a connection that gives it can take over my pod. One connection at most plays a pod.
11. Dropping and resuming changes nothing in the race: it gains me no shove, swim or time, and loses me no whale or point.
12. A computer obeys every rule that I do, moves only its own pod, and never holds up a race. No race goes on with only computers in it.
13. The same sea, the same seats and the same moves by the people give the same race.
14. Nobody can take over or remove a computer during a race, and no room outlasts its last person.
15. What I say is heard only in my room, as one line that begins with my own name.
16. Talking is no move. It doesn't use up my shove or a swim, or give anyone more time for a turn.
17. I'm put out for missed turns only after three in a row, and never wait out more than three missed in a row by a rival.
18. Nobody else can use up my lines of talk.

## Other rules
- A floe pushes those that are in its way, and slides past any that are alongside or behind.
- The shove and each swim are optional. A shove that's blocked or refused doesn't use up the turn's shove.
- A swim is one dive, so open water along the way doesn't refill a whale's breath.
- A crack that a shove has widened is still drawn as freezing, since another shove could narrow it before night.
- Names, rooms and commands ignore case. A name or a room is 1 to 16 letters or digits, and a name is unique only in its room.
- Anyone who knows a room's name may join it, and any member may start a race. A room can't keep strangers out. Turns go in the order of joining.
- A room takes 20 joins in any minute, and refuses more. Adding a computer is one of them, and refused ones don't count.
- Somebody who joins during a race watches it, takes one of the room's four places, and plays in the next.
- A player who types `leave` or `quit` forfeits at once: their whales and score are gone, and they can't rejoin that race. The others play on, even alone, and even if the leaver got every whale home that day. If none of them scores, nobody wins.
- A racer whose connection ends in any other way is away, and keeps their pod, score, name and place in the room, even alone. Turns and their clock run as usual. A watcher, or a member with no race on, leaves when their connection ends.
- A player who has been away for the length of a turn forfeits, unless all their whales are home by then. Whoever is away when a race ends counts in its result, and then leaves the room.
- A turn that runs out while its player is away is missed like any other. If that puts them out, they aren't told.
- A third missed turn forfeits even on the last day, and even if a whale would then have come up in the bay.
- Each absence is timed from its own start. If a turn and an absence run out in the same second, the earlier comes first, and the turn if they tie.
- At most 1,000 players are away at once, apart from the connections. Beyond that, a lost connection forfeits at once.
- Each player is told a key as a race starts. It's ten random letters or digits, ignores case, and works until they leave or the race ends.
- `resume` works while the player's old connection is open, and closes that one. It's refused to somebody who's in a room. A room or a key that's mistyped in any way is refused as one that doesn't fit.
- A player may resume 20 times in any minute. They're counted for that player alone, apart from the room's joins, and refused ones don't count.
- A full server keeps no room for a player who wants to resume. They need one of its connections like anyone else, and their old one holds its place until the server notices that it's dead.
- Any member may add or remove a computer. Its name, its place and its order of turns are as for a person who joins. It has no key, and counts as neither connected nor away.
- During a race, `add` and `remove` are refused for that reason, even with a name that nobody could have. A missing or extra word, or an unknown level, is shown the form wherever it's typed.
- A computer plays its whole turn as soon as it comes, before anyone's next line is read, and never runs out of time. The next person gets a full turn's time.
- A computer's moves are told as a person's are. No map is sent as its turn begins, except at the start of a race.
- Computers stay from race to race, and go with the room when its last person leaves. Somebody who's away hasn't left.
- A race that would be left to computers is called off even on its last day, or when a computer has every whale home. The leaver isn't told. If the last racer leaves a race with no computer in it, it ends with a result as usual.
- In two-pod races on seas 0 to 99, once in each seat, a hard computer wins at least 170 of the 200 outright against a player who follows easy's rule.
- With 50 rooms each racing three hard computers as fast as their people can type `end`, a `look` in another room is answered within a second. So it is as 490 racers leave their races to computers at once.
- What's said is all that follows the word `say`, less the spaces at either end. It has to be UTF-8 with nothing from U+0000 to U+001F or U+007F to U+009F, so a tab is refused even at an end. Unicode's separators and direction marks are plain text. Missing or unfit text is refused for that reason even outside a room.
- Somebody who can't keep up misses whole lines of others' talk, in a race or not, and isn't told. Talk waits while it would leave over 16 KB on its way to them, and is left out after a quarter of a second of that, or if 64 KB of it is waiting. They still get all other news, and their own words, in order.
- While a race is on, `say` refuses text that has the speaker's own whole key in it, in any case.
- A finished race can be looked at until the next starts or one of its players leaves. That includes a computer that's removed, and a player who was away and leaves as the race ends.
- A whale that comes up by itself takes the place that's fewest rows and columns away, then the westernmost, then the northernmost. If that's in the bay, it scores.
- Where whales share a cell, the map draws one of them, from the marked pod if it can. The lines below the map place them all.
- If whales leave no room for a floe's letter, a line below the map names it and its cells.
- A mistyped line, or one over 256 bytes, is refused and the connection stays open.
- The server takes 1,000 connections, or fewer if it's short of file descriptors or memory, which it logs as it starts. It drops one that's silent for an hour.
- The hour of silence doesn't count for a player or a watcher while a race is on in their room, and starts afresh when that race ends or is called off, or when they're put out for missed turns.
- When the server is full, a newcomer takes the place of a connection that has never typed anything. That one has five seconds' grace, unless many have just arrived.
- A connection that begins as a web request does is closed, so that a web page can't play.
- Nothing is saved, so stopping the server ends every race.
