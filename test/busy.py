#!/usr/bin/env python3
"""Times a look in a quiet room, while 50 others each race three hard computers as fast as they can,
and as 490 racers all leave their races to computers."""
import concurrent.futures
import time

from client import gather, running_server, watch

SECONDS = 5


def keep_racing(player, seed, lines_ahead, deadline):
    """Starts one race after another, typing this many lines before reading. Returns the turns ended."""
    turns, is_over = 0, True
    while time.monotonic() < deadline:
        lines = [f"start {seed}"] if is_over else ["end"] * lines_ahead
        player.send("\n".join(lines))
        replies = [player.read_reply()[-1] for _ in lines]
        is_over = not replies[-1].startswith("Your turn")
        turns += sum(not reply.startswith("No:") for reply in replies)
    return turns


def time_look(looker):
    asked = time.monotonic()
    looker.send("look")
    assert looker.read_reply()[-1].startswith("Your turn")
    return time.monotonic() - asked


def abandon_races(looker):
    racers, watchers = [], []
    for room in range(490):
        racers += gather(f"left{room}", ["ann"])
        racers[-1].send("add hal hard\nadd ivy hard\nstart 448")
        racers[-1].read_reply()
        watchers.append(watch(f"left{room}", "wes"))

    for racer in racers:
        racer.send("leave")
    seconds = time_look(looker)
    print(f"As 490 racers left, a look took {seconds:.3f} s.")
    assert seconds < 1
    for watcher in watchers:
        assert watcher.read_until("The race") == ["ann leaves.", "The race is called off. Type start for another."]
    for player in racers + watchers:
        player.hang_up()


def main():
    with running_server(is_alone=True):
        [looker] = gather("quiet", ["ann"])
        looker.send("start 1")
        looker.read_reply()
        abandon_races(looker)
        for lines_ahead in [1, 20]:
            players = [gather(f"busy{lines_ahead}x{room}", ["ann"])[0] for room in range(50)]
            for player in players:
                player.send("add hal hard\nadd ivy hard\nadd jo hard")
                player.read_until("jo joins.")

            deadline, slowest = time.monotonic() + SECONDS, 0
            with concurrent.futures.ThreadPoolExecutor(len(players)) as pool:
                turns = [pool.submit(keep_racing, player, seed, lines_ahead, deadline)
                         for seed, player in enumerate(players)]
                while time.monotonic() < deadline:
                    slowest = max(slowest, time_look(looker))

            counts = [each.result() for each in turns]
            print(f"With {lines_ahead} typed ahead, {sum(counts)} turns were played, and the slowest look took {slowest:.3f} s.")
            assert min(counts) > 1 and slowest < 1


main()
