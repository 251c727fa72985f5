#!/usr/bin/env python3
"""Plays turns while two others in the room talk without pause, for a racer who reads fast, slowly or not at all.
Then it times how long a slow reader waits to hear of her turn in a flood."""
import concurrent.futures
import threading
import time

from client import LONGEST_TEXT, gather, running_server, watch

SAID = [f"cy says: {LONGEST_TEXT}\n", f"di says: {LONGEST_TEXT}\n", "ann says: done\n"]


def flood(talker, pause, is_done):
    """Sends a hundred full lines after each pause."""
    while not is_done.wait(pause):
        talker.say_full_lines(100)
    talker.send("leave")


def count_replies(player):
    """Returns how many lines were answered, of which just the first ten have to be accepted."""
    accepted = refused = 0
    for line in player.lines:
        if line == f"{player.name} leaves.\n":
            assert accepted == 10
            return accepted + refused
        assert " says: " not in line or line in SAID
        accepted += line.startswith(f"{player.name} says: ")
        refused += line == "No: you've said too much. Try again shortly.\n"
    raise AssertionError(f"{player.name} was disconnected")


def read_slowly(player, pause, is_done, heard):
    """Reads a line after each pause, and once the flood is done, all that's left."""
    while not heard or heard[-1] != "ann says: done\n":
        is_done.wait(pause)
        line = player.lines.readline()
        assert line, "ann was disconnected"
        if not line.endswith(f" says: {LONGEST_TEXT}\n"):
            heard.append(line)


def race_in_flood(room, pause):
    ann, bob = gather(room, ["ann", "bob"])
    ann.send("start 1")
    ann.read_reply()
    bob.read_reply()
    talkers = [watch(room, name) for name in ["cy", "di"]]

    is_done, heard, slowest = threading.Event(), [], 0
    with concurrent.futures.ThreadPoolExecutor(5) as pool:
        jobs = [pool.submit(flood, talker, 0, is_done) for talker in talkers]
        counts = [pool.submit(count_replies, talker) for talker in talkers]
        jobs.append(pool.submit(read_slowly, ann, pause, is_done, heard))
        try:
            for _ in range(3):
                time.sleep(1)
                asked = time.monotonic()
                ann.send("end")
                bob.read_until("Your turn")
                bob.send("end")
                bob.read_until("Waiting for ann.")
                slowest = max(slowest, time.monotonic() - asked)
        finally:
            is_done.set()
            ann.send("say done")

    for job in jobs:
        job.result()
    sent = sum(count.result() for count in counts)
    print(f"With a {room} reader, {sent} lines were sent, and the slowest day took {slowest:.3f} s.")
    assert sent > 2000 and slowest < 5
    assert heard.count("Your turn: shove, swim or end.\n") == 3


def trickle_until_turn(player):
    """Reads 2,000 bytes a second, and returns when that finds the player's turn."""
    heard = b""
    while b"Your turn" not in heard:
        time.sleep(0.1)
        received = player.socket.recv(200)
        assert received, "ann was disconnected"
        heard += received
    return time.monotonic()


def wait_for_turn_in_flood():
    bob, ann = gather("trickle", ["bob", "ann"])
    bob.send("start 1")
    bob.read_reply()
    cy, is_done = watch("trickle", "cy"), threading.Event()
    with concurrent.futures.ThreadPoolExecutor(4) as pool:
        jobs = [pool.submit(flood, cy, 0.05, is_done), pool.submit(cy.read_until, "cy leaves."),
                pool.submit(bob.read_until, "cy leaves.")]
        told = pool.submit(trickle_until_turn, ann)
        time.sleep(10)
        ended = time.monotonic()
        bob.send("end")
        concurrent.futures.wait([told], timeout=5)
        is_done.set()

    for job in jobs:
        job.result()
    delay = told.result() - ended
    print(f"At 2,000 bytes a second, her turn reached her in {delay:.1f} s.")
    assert delay < 5


def main():
    with running_server():
        for room, pause in [("fast", 0), ("slow", 0.02), ("stalled", None)]:
            race_in_flood(room, pause)
        wait_for_turn_in_flood()


main()
