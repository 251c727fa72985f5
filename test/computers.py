#!/usr/bin/env python3
"""Races a person against the built server's computers, with the referee checking every move.

Easy's rule is written out again here, from README.md. The person follows it, and an easy computer
has to make exactly its moves. A hard one may make any that the referee allows.
"""
import re

from client import gather, running_server
from referee import NAMES, SYMBOLS, WAYS, Referee, name_of

WAY_NAMES = {"n": "north", "e": "east", "s": "south", "w": "west"}
MOVE = r"\w+ shoves |.\d swims |.\d is in the bay"


def best_place(referee, whale, floes=None):
    places = referee.places(whale, referee.open_water(floes))
    return max(places, key=lambda cell: (cell[0], -cell[1]), default=None)


def is_stuck(referee, whale, floes=None):
    return all(x <= referee.whales[whale][0] for x, _ in referee.places(whale, referee.open_water(floes)))


def easy_shove(referee, symbol):
    stuck = [whale for whale in referee.pod(symbol) if is_stuck(referee, whale)]
    if not stuck:
        return None
    results = {(floe, way): referee.after_shove(floe, way) for floe in sorted(referee.floes) for way in WAYS}
    freeing = [shove for shove, floes in results.items()
               if isinstance(floes, dict) and not is_stuck(referee, stuck[0], floes)]
    return max(freeing, key=lambda shove: best_place(referee, stuck[0], results[shove])[0], default=None)


def play_easy_turn(referee, symbol):
    """Returns the lines that a person would type for it, and the news of it."""
    lines, news, stays = [], [], False
    if shove := easy_shove(referee, symbol):
        referee.move_floes(referee.after_shove(*shove))
        lines.append(f"shove {shove[0]} {shove[1]}")
        news.append(f"{NAMES[symbol]} shoves {shove[0]} {WAY_NAMES[shove[1]]}.")
    for whale in referee.pod(symbol):
        if is_stuck(referee, whale) and whale not in referee.covered():
            stays = True
        else:
            to = best_place(referee, whale)
            lines.append(f"swim {whale} {name_of(to)}")
            news += referee.swim(whale, to)
    return (lines + ["end"], news + referee.end_turn(symbol)) if stays else (lines, news)


def follow_turn(referee, symbol, heard):
    """Makes the moves at the start of `heard`, if the rules allow them. Returns the news of them."""
    news, waiting = [], referee.pod(symbol)
    if shove := re.match(rf"{NAMES[symbol]} shoves (\w) (\w)", heard[0]):
        floes = referee.after_shove(*shove.groups())
        assert isinstance(floes, dict), heard
        referee.move_floes(floes)
        news.append(heard[0])
    while waiting and (swim := re.match(rf"({re.escape(symbol)}\d) swims from \w+ to (\w+)", heard[len(news)])):
        whale, place = swim.groups()
        waiting.remove(whale)
        [to] = [cell for cell in referee.places(whale, referee.open_water()) if name_of(cell) == place]
        news += referee.swim(whale, to)
    return news + referee.end_turn(symbol) if waiting else news


def seat(room, kinds):
    """Seats one person and the computers in this order, and returns the person."""
    names, at = list(NAMES.values()), kinds.index("person")
    adds = [f"add {name} {kind}" for name, kind in zip(names, kinds)]
    [host] = gather(room, ["host"])
    for line in adds[:at]:
        host.send(line)
        host.read_until(f"{line.split()[1]} joins.")
    [person] = gather(room, [names[at]])
    host.hang_up()
    for line in adds[at + 1:]:
        person.send(line)
    return person


def race(room, seed, kinds):
    """Returns the result."""
    person = seat(room, kinds)
    person.send(f"start {seed}")
    referee, heard = Referee(person.read_reply()), []
    if kinds[0] != "person":
        heard = read_news(person)
    while True:
        for symbol, kind in zip(SYMBOLS, kinds):
            if kind == "person":
                assert heard[:1] in ([], [""]), heard
                lines, news = play_easy_turn(referee, symbol)
                heard = []
                for line in lines:
                    person.send(line)
                    reply = read_news(person)
                    heard += reply if line == lines[-1] else [each for each in reply if re.match(MOVE, each)]
            else:
                news = play_easy_turn(referee, symbol)[1] if kind == "easy" else follow_turn(referee, symbol, heard)
            assert heard[:len(news)] == news, (seed, kinds, news, heard)
            heard = heard[len(news):]
        if referee.is_last_day():
            break
        referee.night()
        assert heard.pop(0).startswith("Night falls")

    referee.check_standings(heard)
    assert heard[-1] == f"The race is over. {referee.outcome()} Type start for another.", heard
    person.hang_up()
    return referee.outcome()


def read_news(person):
    """The referee doesn't list the floes that a shove pushes, so they're left out."""
    return [re.sub(r", which pushes .*", ".", line) for line in person.read_reply()]


def main():
    with running_server():
        for seed in range(60):
            kinds = ["hard" if (seed + at) % 5 == 0 else "easy" for at in range(1 + seed % 3)]
            kinds.insert(min(seed // 3 % 3, len(kinds)), "person")
            race(f"mixed{seed}", seed, kinds)

        wins = sum(race(f"first{seed}", seed, ["hard", "person"]) == "ann wins." for seed in range(100))
        wins += sum(race(f"second{seed}", seed, ["person", "hard"]) == "bob wins." for seed in range(100))
        print(f"Hard won {wins} of 200 races outright.")
        assert wins >= 170


main()
