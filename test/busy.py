#!/usr/bin/env python3
"""Times a look in a quiet room, while 50 others each race three hard computers as fast as they can."""
import concurrent.futures
import time

from client import gather, running_server

SECONDS = 5


def keep_racing(player, seed, lines_ahead, deadline):
    """Starts one race after another, typing this many lines before reading. Returns the turns ended."""
    turns, is_over = 0, True
    while time.monotonic() < deadline:
        lines = [f"start {seed}"] if is_over else ["end"] * lines_ahead
        player.send("\n".join(lines))
        replies = [player.read_reply()[-1] for _ in lines]
        is_over = not replies[-1].startswith("Your turn")
        turns += sum(not reply.startswith("No:") for reply in replies)
    return turns


def main():
    with running_server():
        [looker] = gather("quiet", ["ann"])
        looker.send("start 1")
        looker.read_reply()
        for lines_ahead in [1, 20]:
            players = [gather(f"busy{lines_ahead}x{room}", ["ann"])[0] for room in range(50)]
            for player in players:
                player.send("add hal hard\nadd ivy hard\nadd jo hard")
                player.read_until("jo joins.")

            deadline, slowest = time.monotonic() + SECONDS, 0
            with concurrent.futures.ThreadPoolExecutor(len(players)) as pool:
                turns = [pool.submit(keep_racing, player, seed, lines_ahead, deadline)
                         for seed, player in enumerate(players)]
                while (asked := time.monotonic()) < deadline:
                    looker.send("look")
                    assert looker.read_reply()[-1].startswith("Your turn")
                    slowest = max(slowest, time.monotonic() - asked)

            counts = [each.result() for each in turns]
            print(f"With {lines_ahead} typed ahead, {sum(counts)} turns were played, and the slowest look took {slowest:.3f} s.")
            assert min(counts) > 1 and slowest < 1


main()
