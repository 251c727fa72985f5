# Notes

## Open questions about the spec
- **Does "pushes any it touches" include floes alongside or behind?** Taken as no. A floe pushes those that are in its way, and slides past the rest.
- **Must a player both nudge and swim?** Taken as may, since there can be no legal shove or no useful swim. The shove comes first, and then each whale of the pod may swim once.
- **Does open water along the way refill a whale's breath?** Taken as no. A swim is one dive, and every cell of it counts.
- **Does a blocked or refused shove use up the turn's shove?** Taken as no. The player may try another.
- **Should a player who loses their connection be able to come back?** Taken as no, so they forfeit, even with every whale home. The alternative is to keep their pod for a while, which needs a way to tell that it's them.
- **Should the hour of silence count while somebody waits in a room?** Taken as yes. That drops a quiet watcher of a long race, and with four players and 900-second turns, one who lets a turn run out can be dropped as their next begins. The alternative is no limit during a race.
- **Should a room be able to keep strangers out?** Taken as no. One who knows its name can take its free places, use up its joins or start its race. The alternative is a password, or a host who decides.
- **Should a crack that a shove has widened still be drawn as freezing?** Taken as yes, since another shove could narrow it before night. The alternative would let water that's drawn `~~` freeze that night.

## Rules that must always hold
1. Floes keep their shapes, and never overlap each other or land.
2. A shove moves the nudged floe and those in its way by one cell, and no others. If land blocks any of them, nothing moves.
3. No whale swims farther than its breath, or through land, and every swim ends in open water.
4. Every whale always has open water in reach. Neither a shove nor the frost takes the last of it.
5. I move only on my turn, with one shove and one swim for each whale, and nobody else moves my whales.
6. A whale scores once, when it arrives in the far bay.
7. No whale of mine is still under the ice when my turn is over.
8. Each pod that's racing has one turn a day, and one that has left can't hold up the race or win it.
9. Nothing that others type can send me news so fast that I'm dropped from my race.

## Other rules
- Names, rooms and commands ignore case. A name or a room is 1 to 16 letters or digits, and a name is unique only in its room.
- Anyone who knows a room's name may join it, and any member may start a race. Turns go in the order of joining.
- A room takes 20 joins in any minute, and refuses more. Refused joins don't count.
- Somebody who joins during a race watches it, takes one of the room's four places, and plays in the next.
- A player who leaves or loses their connection forfeits: their whales and score are gone, and they can't rejoin that race. The others play on, even alone, and even if the leaver got every whale home that day. If none of them scores, nobody wins.
- A finished race can be looked at until the next starts or one of its players leaves.
- A whale that comes up by itself takes the place that's fewest rows and columns away, then the westernmost, then the northernmost. If that's in the bay, it scores.
- Where whales share a cell, the map draws one of them, from the marked pod if it can. The lines below the map place them all.
- If whales leave no room for a floe's letter, a line below the map names it and its cells.
- A mistyped line, or one over 256 bytes, is refused and the connection stays open.
- The server takes 1,000 connections, or fewer if it's short of file descriptors, which it logs as it starts. It drops one that's silent for an hour, that reads nothing for a minute while output waits, or that falls 64 KB behind.
- When the server is full, a newcomer takes the place of a connection that has never typed anything. That one has five seconds' grace, unless many have just arrived.
- A connection that begins as a web request does is closed, so that a web page can't play.
- Nothing is saved, so stopping the server ends every race.
