#!/usr/bin/env python3
"""Has a watcher stop reading while the others talk, finish a race at a script's speed and enter her in the next."""
import time

from client import LONGEST_TEXT, RESUME_ADVICE, Player, gather, running_server, watch


def hear(racers):
    for racer in racers:
        news = racer.read_reply()
        assert not news[-1].startswith("No:") and not {"cy leaves.", "cy has lost the connection."} & set(news), news


def start(racers):
    racers[0].send("start 1")
    hear(racers)


def idle(racers, days, day_seconds=0):
    """Each types end as their turn comes."""
    for _ in range(days):
        for mover in racers:
            mover.send("end")
            hear(racers)
        time.sleep(day_seconds)


def count_maps(lines):
    return sum(line.startswith("Day ") for line in lines)


def finish_and_catch_up(racers, days, cy, day_seconds=0):
    """The racers play these last days, and their first turns in the next race. Only then does cy read."""
    idle(racers, days, day_seconds)
    start(racers)
    idle(racers, 1)

    watched = cy.read_until("The race is over.")
    assert count_maps(watched) == days * len(racers)
    assert count_maps(cy.read_until(RESUME_ADVICE)) == 0
    assert count_maps(cy.read_until("Your turn: shove, swim or end.")) == len(racers) + 1
    cy.send("end")
    hear(racers + [cy])


def pause_through_moves(room, day, day_seconds):
    racers = gather(room, ["ann", "bob", "di"])
    start(racers)
    idle(racers, day - 1)
    finish_and_catch_up(racers, 21 - day, watch(room, "cy", is_narrow=True), day_seconds)


def talk(speaker, listeners, count):
    """Sends this many full lines at once, and returns how many were accepted."""
    said = f"{speaker.name} says: "
    speaker.say_full_lines(count)
    accepted = sum(speaker.read_until(said, "No:")[-1].startswith(said) for _ in range(count))
    for listener in listeners * accepted:
        listener.read_until(said)
    return accepted


def pause_through_talk(room, is_narrow):
    ann, bob = racers = gather(room, ["ann", "bob"])
    start(racers)
    cy = watch(room, "cy", is_narrow)
    assert [talk(ann, [bob], 10) for _ in range(100)] == [10] + [0] * 99
    time.sleep(1)
    assert talk(ann, [bob], 20) == 0
    di = Player("di")
    for _ in range(15):
        di.drop_in(room)
        for hearer in [di] + racers:
            assert hearer.read_until("di leaves.").count(f"di says: {LONGEST_TEXT}") == 10
    finish_and_catch_up(racers, 20, cy)


def main():
    with running_server():
        for day in [1, 2]:
            for day_ms in [0, 2, 5, 10]:  # How much the server's socket takes depends on the pace.
                pause_through_moves(f"day{day}pace{day_ms}", day, day_ms / 1000)
        pause_through_talk("ordinary", is_narrow=False)
        pause_through_talk("narrow", is_narrow=True)


main()
