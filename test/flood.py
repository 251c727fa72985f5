#!/usr/bin/env python3
"""Plays turns while two watchers talk without pause and keep rejoining, for a racer who reads fast, slowly or not at all.
Then it times how long a slow reader waits to hear of her turn in a flood."""
import concurrent.futures
import threading
import time

from client import LONGEST_TEXT, gather, running_server, watch

SAID = [f"cy says: {LONGEST_TEXT}\n", f"di says: {LONGEST_TEXT}\n", "ann says: done\n"]
VISITS = 9  # Each gets a talker ten more lines. With two talkers and two racers, that's the room's 20 joins.


def flood(talker, room, visits, pause, is_done):
    """Sends a hundred full lines after each pause, and rejoins four times a second until the last visit."""
    for visit in range(1, visits + 1):
        if visit > 1:
            talker.send(f"leave\njoin {room} {talker.name}")
        rejoin_at = time.monotonic() + 0.25
        talker.say_full_lines(100)
        while not is_done.wait(pause) and (visit == visits or time.monotonic() < rejoin_at):
            talker.say_full_lines(100)
    talker.send("leave")


def count_replies(talker):
    """Returns how many lines were answered in one visit, of which just ten have to be accepted."""
    accepted = refused = 0
    for line in talker.lines:
        if line == f"{talker.name} leaves.\n":
            assert accepted == 10
            return accepted + refused
        assert " says: " not in line or line in SAID
        accepted += line.startswith(f"{talker.name} says: ")
        refused += line == "No: you've said too much. Try again shortly.\n"
    raise AssertionError(f"{talker.name} was disconnected")


def count_all_replies(talker):
    return sum(count_replies(talker) for _ in range(VISITS))


def read_slowly(player, pause, is_done):
    """Reads a line after each pause, and once the flood is done, all that's left. Returns the lines."""
    heard = []
    while not heard or heard[-1] != "ann says: done\n":
        is_done.wait(pause)
        heard.append(player.lines.readline())
        assert heard[-1], "ann was disconnected"
    return heard


def race_in_flood(reader, pause, is_narrow):
    room = f"{reader}{is_narrow:d}"
    [ann], [bob] = gather(room, ["ann"], is_narrow), gather(room, ["bob"])
    ann.send("start 1")
    ann.read_reply()
    bob.read_reply()
    talkers = [watch(room, name) for name in ["cy", "di"]]

    is_done, slowest = threading.Event(), 0
    with concurrent.futures.ThreadPoolExecutor(5) as pool:
        jobs = [pool.submit(flood, talker, room, VISITS, 0, is_done) for talker in talkers]
        counts = [pool.submit(count_all_replies, talker) for talker in talkers]
        reading = pool.submit(read_slowly, ann, pause, is_done)
        try:
            for _ in range(3):
                time.sleep(1)
                asked = time.monotonic()
                ann.send("end")
                bob.read_until("Your turn")
                bob.send("end")
                bob.read_until("Waiting for ann.")
                slowest = max(slowest, time.monotonic() - asked)
        finally:
            is_done.set()
            concurrent.futures.wait(counts)
            ann.send("say done")

    for job in jobs:
        job.result()
    sent, heard = sum(count.result() for count in counts), reading.result()
    missed = 2 * VISITS * 10 - sum(line in SAID[:2] for line in heard)
    print(f"A {reader} reader on {'a narrow' if is_narrow else 'an ordinary'} connection missed {missed} lines of talk.",
          f"{sent} were sent, and the slowest day took {slowest:.3f} s.")
    assert sent > 2000 and slowest < 5
    assert heard.count("Your turn: shove, swim or end.\n") == 3
    assert heard.count("cy leaves.\n") == heard.count("di leaves.\n") == VISITS
    if reader == "stalled" and is_narrow:
        assert missed > 0, "the flood didn't fill her connection"


def trickle_until_turn(player):
    """Reads 2,000 bytes a second, and returns when that finds the player's turn."""
    heard = b""
    while b"Your turn" not in heard:
        time.sleep(0.1)
        received = player.socket.recv(200)
        assert received, "ann was disconnected"
        heard += received
    return time.monotonic()


def wait_for_turn_in_flood():
    bob, ann = gather("trickle", ["bob", "ann"])
    bob.send("start 1")
    bob.read_reply()
    cy, is_done = watch("trickle", "cy"), threading.Event()
    with concurrent.futures.ThreadPoolExecutor(4) as pool:
        jobs = [pool.submit(flood, cy, "trickle", 1, 0.05, is_done), pool.submit(cy.read_until, "cy leaves."),
                pool.submit(bob.read_until, "cy leaves.")]
        told = pool.submit(trickle_until_turn, ann)
        time.sleep(10)
        ended = time.monotonic()
        bob.send("end")
        concurrent.futures.wait([told], timeout=5)
        is_done.set()

    for job in jobs:
        job.result()
    delay = told.result() - ended
    print(f"At 2,000 bytes a second, her turn reached her in {delay:.1f} s.")
    assert delay < 5


def main():
    with running_server():
        for reader, pause in [("fast", 0), ("slow", 0.02), ("stalled", None)]:
            for is_narrow in [False, True]:
                race_in_flood(reader, pause, is_narrow)
        wait_for_turn_in_flood()


main()
