# Room to Breathe

A race of narwhals under pack ice, for one to four players, over TCP. Shove whole floes to open breathing cracks for your own pod, and to close those ahead of your rivals.

## Running it

    stet build
    tmp/main --listen 127.0.0.1:9000

`--turn-seconds N` sets the time for a turn, from 1 to 900. It's 300 by default. Each player connects with a line-by-line client, such as `nc 127.0.0.1 9000`, and joins the same room. Here's a first turn, played alone:

    join arctic ann
    start 1
    shove M west
    swim 1 c3
    swim 2 e4
    swim 3 h5

After that shove, the north-west corner of the map is:

        1  2  3  4  5  6  7  8  9 10 11 12

    a  () () () ~~ ~~ ~~ ~~ ~~ ~~ ~~ #####
         +--+  +-----------+  +--------+
    b  ()|@1|()|           |~~|        |~~
         |  |  |           |  |     +--+--
    c  ()|  |()|    L      |~~| D   |
         |  +--+--+  +-----+  |     |
    d  ()| M   |()|  |     |~~|     |    H
         |     |  +--+     |  |  +--+
    e  @2|     |()|    G   |~~|  |

`~~` is open water, `::` is a crack that freezes tonight unless it's used, `//` is new ice and `##` is land. `()` and `(:` mark the breathing places that your pod can reach. Each floe has an outline and a letter. The pods are `@`, `&`, `%` and `$`, and here `@1` is under floe M.

| Command | What it does |
|-|-|
| `join ROOM NAME` | Enters a room, which is made if it's new |
| `start [SEA]` | Races everyone in the room, on a random sea or one numbered 0 to 999999 |
| `look [NAME]` | Shows the map, and where your pod or a rival's can breathe |
| `shove FLOE WAY` | Nudges a floe north, east, south or west. The first letter will do |
| `try FLOE WAY` | Shows you what that shove would do, without making it |
| `swim WHALE CELL` | Swims whale 1, 2 or 3 to a cell |
| `end` | Ends your turn, which also ends once all your whales have swum |
| `leave`, `quit`, `help` | Leaves the room, leaves the server, or lists the rules |

A refused command is answered by a line that begins with `No:`, and changes nothing.

## The rules

- Each player has three whales, and one turn a day. On it you may shove one floe, and then swim each whale once.
- **A shove** moves a floe by one cell, along with every floe in its way, and in theirs. If land or the edge of the sea blocks any of them, nothing moves. It's refused if it would leave any whale with no open water in reach.
- **A swim** is up to four cells, in steps north, east, south or west, under ice but around land. It ends in open water that has no whale in it.
- **A whale that a floe covers** has only two cells of breath, but may share a place with another whale. If it's still under the ice when its turn ends, it comes up by itself.
- **A narrow crack** is a cell of open water outside the bay, with ice, land or the edge on two opposite sides. It freezes after two nights in a row unused. It's in use if a whale is in it, or a covered whale could reach it. A floe crushes new ice, and leaves open water behind.
- **A whale that surfaces in the bay,** the last two columns, leaves the sea and scores: 20 on the first day, and one less on each day after.
- The race ends with the day on which a pod has all its whales in the bay, or with day 20. The best score wins, and a tie shares the win.

## What's proved

- Floes never overlap each other or land.
- A shove moves the nudged floe and just those in its way, each by one cell and in the same shape. Swims, nights and players leaving move no floe. A shove that's blocked or refused changes nothing.
- Every whale always has open water in reach, whatever the shoves and the frost do.
- A swim is allowed exactly when the rules above allow it, so none is longer than the whale's breath or crosses land. The breathing places that are worked out for a whale are exactly those it may swim to.
- A pod can shove, swim or end only on its turn. Until that turn ends it can't shove twice, shove after a swim, or swim a whale twice. Nothing that it does moves a rival's whale.
- A swim counts as an arrival exactly when it ends in the bay, and that whale is then never at sea again.

The rest is only tested: that no shove is refused without cause, which cracks freeze, that a covered whale comes up, the order and timing of turns, the points and the winner, the layout of new seas, the map and the messages, and that each connection plays its own pod. That a new floe or whale is put on clear water is checked at run time. test/play.py also plays whole races against a separate referee written from the rules above, and fills the server with 1,000 players.

## Where things are

The rules use no network and no clock. Each of these files in src/ builds on those before it: **grid** (cells), **chart** (land and routes), **pack** (floes), **ice** (frost), **sea** (whales) and **race** (turns and scores). **generate** lays out a new sea, and **drawing** and **report** show a race. **command** parses a line, **room** and **lobby** hold the players, and **talk** handles a connection.
