# Notes

## Open questions about the spec
None.

## Rules that must always hold
1. Floes keep their shapes, and never overlap each other or land.
2. A shove moves the nudged floe and those in its way by one cell, and no others. If land blocks any of them, nothing moves.
3. No whale swims farther than its breath, or through land, and every swim ends in open water.
4. Every whale always has open water in reach. Neither a shove nor the frost takes the last of it.
5. I move only on my turn, with one shove and one swim for each whale, and nobody else moves my whales.
6. A whale scores once, when it arrives in the far bay.
7. No whale of mine is still under the ice when my turn is over.
8. Each pod that's racing has one turn a day, and one that has left can't hold up the race or win it.
9. Nothing that others type, move or say gets me dropped or costs me news of my race, so long as I pause for less than a minute and then catch up, with turns of a minute or more.
10. Nobody else is shown my key, and only a connection that gives it can take over my pod. One connection at most plays a pod.
11. Dropping and resuming changes nothing in the race: it gains me no shove, swim or time, and loses me no whale or point.
12. A computer obeys every rule that I do, moves only its own pod, and never holds up a race. No race goes on with only computers in it.
13. The same sea, the same seats and the same moves by the people give the same race.
14. Nobody can take over or remove a computer during a race, and no room outlasts its last person.
15. What I say is heard only in my room, as one line that begins with my own name.
16. Talking is no move. It doesn't use up my shove or a swim, or give anyone more time for a turn.
17. I'm put out for missed turns only after three in a row, and never wait out more than three missed in a row by a rival.
18. Nobody else can use up my lines of talk.

## Other rules

### Lines and names
- Names, rooms, keys and commands ignore case. A name or a room is 1 to 16 letters or digits, and a name is unique only in its room. A key is ten random letters or digits.
- `resume` is refused to somebody who's in a room. A room or a key that's mistyped in any way is refused as one that doesn't fit.
- During a race, `add` and `remove` are refused for that reason, even with a name that nobody could have. A missing or extra word, or an unknown level, is shown the form wherever it's typed.
- What's said is all that follows the word `say`, less the spaces at either end. The control characters are U+0000 to U+001F and U+007F to U+009F, and one is refused even at an end. Unicode's separators and direction marks are plain text. Missing or unfit text is refused for that reason even outside a room. Only the speaker's own whole key counts as having a key in it.
- A connection that begins as a web request does is closed, so that a web page can't play.

### Leaving and time
- A forfeit holds even on the last day, and even if the leaver got every whale home that day, or a missed turn would have brought one up in the bay. The leaver can't rejoin that race.
- A race that's left to computers is called off even on its last day, or when a computer has every whale home, and the leaver isn't told. With no computer in it, a race goes on for one racer, and ends with a result when that one leaves.
- A finished race can be looked at until the next starts or one of its players leaves. That includes a computer that's removed, and a player who was away and leaves as the race ends.
- A turn that runs out while its player is away can be a missed one. If that puts them out, they aren't told.
- Each absence is timed from its own start. If a turn and an absence run out in the same second, the earlier comes first, and the turn if they tie.
- A computer plays its whole turn before anyone's next line is read, and the next person gets a full turn's time.

### Maps
- No map is sent as a computer's turn begins, except at the start of a race.
- A crack that a shove has widened is still drawn as freezing, since another shove could narrow it before night.
- Where whales share a cell, the map draws one of them, from the marked pod if it can, and the lines below it place them all. If whales leave no space for a floe's letter, a line below names it and its cells.

### Limits
- In any minute, a room takes 20 joins, of which adding a computer is one, and each player may resume 20 times. The counts are separate, and refused attempts don't count.
- The server takes 1,000 connections, or fewer if it's short of file descriptors or memory, which it logs as it starts. Besides those, 1,000 players may be away, and beyond that a lost connection forfeits at once. Computers count as neither.
- When the server is full, a newcomer takes the place of a connection that has never typed anything. That one has five seconds' grace, unless many have just arrived. No place is kept for a player who wants to resume, and their old connection holds its own until the server notices that it's dead.
- Others' talk waits while it would leave over 16 KB on its way to somebody. It's left out after a quarter of a second of that, or if 64 KB of it is waiting. They miss whole lines and aren't told, and their own words count as news.

### Computers' strength and speed
- In README.md's 200 races against a player who follows easy's rule, a hard computer has to win at least 170 outright.
- With 50 rooms each racing three hard computers as fast as their people can type `end`, a `look` in another room is answered within a second. So it is as 490 racers leave their races to computers at once.
