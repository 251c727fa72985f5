#!/usr/bin/env python3
"""Checks which talk reaches somebody on a narrow connection, after a short pause and after a long one."""
import time

from client import LONGEST_TEXT, Player, gather, running_server

VISITS = 15
DI_SAYS, ANN_SAYS = f"di says: {LONGEST_TEXT}", f"ann says: {LONGEST_TEXT}"
DI_JOINS, DI_LEAVES = "di joins. In the room: ann, di.", "di leaves."


def read_visits(player):
    return [line for _ in range(VISITS) for line in player.read_until(DI_LEAVES)]


def pause_briefly():
    """Talk waits a quarter of a second for her, so she misses none."""
    [ann], di = gather("arctic", ["ann"], is_narrow=True), Player("di")
    for _ in range(VISITS):
        di.drop_in("arctic")
    time.sleep(0.1)
    assert read_visits(ann) == ([DI_JOINS] + [DI_SAYS] * 10 + [DI_LEAVES]) * VISITS


def pause_and_talk():
    """She misses some of his talk, but none of the news, and none of her own words."""
    [ann], di = gather("arctic", ["ann"], is_narrow=True), Player("di")
    for _ in range(VISITS):
        di.drop_in("arctic")
        di.read_until(DI_LEAVES)
    for seconds in [1, 35]:
        time.sleep(seconds)
        ann.say_full_lines(10)
    time.sleep(5)

    heard = read_visits(ann)
    assert 0 < heard.count(DI_SAYS) < 10 * VISITS
    assert [line for line in heard if line != DI_SAYS] == [DI_JOINS, DI_LEAVES] * VISITS
    assert [ann.read_until("ann says: ", "No:") for _ in range(20)] == [[ANN_SAYS]] * 20


def main():
    with running_server(is_alone=True):
        pause_briefly()
    with running_server():
        pause_and_talk()


main()
