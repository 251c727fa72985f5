#!/usr/bin/env python3
"""Plays whole races against the built server over real sockets, and then fills the server.

A referee, written from README.md's rules, keeps its own sea. At every turn the server's map, list
of shoves, breathing places and scores have to agree with it.
"""
import os
import random
import re
import resource
import socket
import subprocess

PORT = int(os.environ["PORT"])
WIDTH, HEIGHT, BAY = 24, 10, 22
CELLS = {(x, y) for x in range(WIDTH) for y in range(HEIGHT)}
WAYS = {"n": (0, -1), "e": (1, 0), "s": (0, 1), "w": (-1, 0)}
SYMBOLS = "@&%$"


class Player:
    def __init__(self, name):
        self.name = name
        self.socket = socket.create_connection(("127.0.0.1", PORT), timeout=60)
        self.lines = self.socket.makefile("r")

    def send(self, line):
        self.socket.sendall(f"{line}\n".encode())

    def read_until(self, *starts):
        """Returns the lines up to and including the first that has one of these beginnings."""
        lines = []
        for line in self.lines:
            lines.append(line.rstrip("\n"))
            if line.startswith(starts):
                return lines
        raise AssertionError(f"{self.name} was disconnected after {lines}")

    def read_reply(self):
        return self.read_until("Your turn", "Waiting for", "The race is over", "No:")


def gather(room, names):
    players = [Player(name) for name in names]
    for player in players:
        player.send(f"join {room} {player.name}")
        player.read_until("Type start")
    return players


def step(cell, way):
    return (cell[0] + WAYS[way][0], cell[1] + WAYS[way][1])


def name_of(cell):
    return f"{chr(ord('a') + cell[1])}{cell[0] + 1}"


def read_map(view):
    """Returns what's drawn in each cell, and the cells inside each floe's outline."""
    top = next(at for at, line in enumerate(view) if line.startswith("    1  2"))
    rows = [line.ljust(80) for line in view[top + 1:]]
    faces = {(x, y): rows[2 * y + 1][3 * x + 3:3 * x + 5] for x, y in CELLS}
    floes = {}
    for label, face in faces.items():
        if face[1].isupper():
            cells = [label]
            for x, y in cells:
                walls = {"n": rows[2 * y][3 * x + 3], "s": rows[2 * y + 2][3 * x + 3],
                         "w": rows[2 * y + 1][3 * x + 2], "e": rows[2 * y + 1][3 * x + 5]}
                inside = [step((x, y), way) for way in WAYS if walls[way] == " "]
                cells += [cell for cell in inside if cell not in cells]
            floes[face[1]] = set(cells)
    return faces, floes


class Referee:
    def __init__(self, view):
        faces, self.floes = read_map(view)
        self.water = {cell for cell in CELLS if faces[cell] != "##"}
        self.whales = {face: cell for cell, face in faces.items() if face[0] in SYMBOLS}
        self.slush, self.new_ice = set(), set()
        self.scores = dict.fromkeys(SYMBOLS, 0)

    def open_water(self, floes=None):
        return self.water.difference(self.new_ice, *(floes or self.floes).values())

    def within(self, start, steps):
        cells = {start}
        for _ in range(steps):
            cells |= {step(cell, way) for cell in cells for way in WAYS} & self.water
        return cells

    def places(self, whale, air):
        if self.whales[whale] in air:
            return (self.within(self.whales[whale], 4) & air) - set(self.whales.values())
        return self.within(self.whales[whale], 2) & air

    def after_shove(self, floe, way):
        """Returns the floes after a shove, or the words that its refusal has to have."""
        floes, moving = dict(self.floes), [floe]
        for name in moving:
            floes[name] = {step(cell, way) for cell in floes[name]}
            moving += [other for other in floes if other not in moving and floes[other] & floes[name]]
        if not all(cells <= self.water for cells in floes.values()):
            return "land blocks"
        air = self.open_water(floes)
        if not all(self.within(cell, 2) & air for cell in self.whales.values()):
            return "no open water"
        return floes

    def move_floes(self, floes):
        self.floes = floes
        self.slush.difference_update(*floes.values())
        self.new_ice.difference_update(*floes.values())

    def pod(self, symbol):
        return sorted(whale for whale in self.whales if whale[0] == symbol)

    def progress(self, symbol, floes):
        air = self.open_water(floes)
        return sum(max(self.places(whale, air), default=(0, 0))[0] for whale in self.pod(symbol))

    def night(self):
        air = self.open_water()
        unused = air.difference(*(self.within(at, 0 if at in air else 2) for at in self.whales.values()))
        cracks = {cell for cell in unused if cell[0] < BAY
                  and any(all(step(cell, way) not in air for way in sides) for sides in ("ns", "ew"))}
        self.new_ice |= cracks & self.slush
        self.slush = cracks - self.slush

    def check(self, view, symbol):
        faces, floes = read_map(view)
        assert floes == self.floes, view
        air, marked = self.open_water(), set()
        for whale in self.pod(symbol):
            line = next(line for line in view if line.startswith(whale) and "can reach" in line)
            places = self.places(whale, air)
            assert set(re.findall(r"\b[a-j]\d+", line)) == set(map(name_of, places)), view
            marked |= places
        for cell, face in faces.items():
            if cell in self.whales.values():
                assert self.whales[face] == cell, view
            elif cell in air:
                expected = ("()", "(:") if cell in marked else ("~~", "::")
                assert face == expected[cell in self.slush], view
            else:
                assert (face == "//") == (cell in self.new_ice), view


def play_turn(referee, player, symbol, view, day, rng):
    """Makes the shove and swims that get farthest east, after trying shoves that aren't allowed."""
    referee.check(view, symbol)
    results = {(floe, way): referee.after_shove(floe, way) for floe in sorted(referee.floes) for way in WAYS}
    allowed = [shove for shove, result in results.items() if isinstance(result, dict)]
    listed = re.findall(r"\b([A-Z]):([nesw]+)", "\n".join(view))
    assert [(floe, way) for floe, ways in listed for way in ways] == allowed, view
    for (floe, way), result in results.items():
        if isinstance(result, str):
            player.send(f"shove {floe} {way}")
            assert result in player.read_reply()[-1]

    if allowed:
        floe, way = max(allowed, key=lambda shove: referee.progress(symbol, results[shove]) + rng.random())
        referee.move_floes(results[floe, way])
        player.send(f"shove {floe} {way}")
        referee.check(player.read_reply(), symbol)

    air, stays = referee.open_water(), False
    for whale in referee.pod(symbol):
        places = referee.places(whale, air)
        to = max(sorted(places), key=lambda cell: cell[0] + rng.random(), default=None)
        if referee.whales[whale] in air and (to is None or to[0] < referee.whales[whale][0]):
            stays = True
            continue
        player.send(f"swim {whale} {name_of(to)}")
        view = player.read_reply()
        assert view[0] == f"{whale} swims from {name_of(referee.whales[whale])} to {name_of(to)}.", view
        referee.whales[whale] = to
        if to[0] >= BAY:
            del referee.whales[whale]
            referee.scores[symbol] += 21 - day
    if stays:
        player.send("end")
        view = player.read_reply()
    return view


def play_race(seed, count):
    """Returns the day on which the race ended."""
    players = dict(zip(SYMBOLS, gather(f"race{seed}", ["ann", "bob", "cy", "di"][:count])))
    players["@"].send(f"start {seed}")
    views = {symbol: player.read_reply() for symbol, player in players.items()}
    referee, rng = Referee(views["@"]), random.Random(seed)
    for day in range(1, 21):
        for symbol, player in players.items():
            mine = play_turn(referee, player, symbol, views[symbol], day, rng)
            views = {each: mine if each == symbol else other.read_reply() for each, other in players.items()}
        if not all(referee.pod(symbol) for symbol in players):
            break
        referee.night()

    best = max(referee.scores.values())
    for symbol, player in players.items():
        assert views["@"][-1].startswith("The race is over."), views["@"]
        assert f"{player.name} has {referee.scores[symbol]} points" in "\n".join(views["@"])
        assert (f" {player.name} " in views["@"][-1]) == (0 < best == referee.scores[symbol])
        player.send("quit")
        player.read_until("Goodbye")
        player.lines.close()
        player.socket.close()
    return day


def fill_server():
    """Runs a race in each of 250 full rooms, which is as many players as the server takes."""
    rooms = [gather(f"full{room}", ["ann", "bob", "cy", "di"]) for room in range(250)]
    for seed, players in enumerate(rooms):
        players[0].send(f"start {seed}")
    for seat in range(4):
        for players in rooms:
            assert [player.read_reply()[-1][:4] == "Your" for player in players].index(True) == seat
            players[seat].send("end")
    Player("late").read_until("The server is full.")
    return rooms


def main():
    _, most_files = resource.getrlimit(resource.RLIMIT_NOFILE)
    resource.setrlimit(resource.RLIMIT_NOFILE, (min(most_files, 4096), most_files))
    command = [os.environ["PROGRAM"], "--listen", f"127.0.0.1:{PORT}"]
    server = subprocess.Popen(command, stdout=subprocess.PIPE, text=True)
    try:
        assert server.stdout.readline().startswith("listening on")
        days = [play_race(seed, 1 + seed % 4) for seed in range(24)]
        print("The races ended on days", days)
        assert sum(day < 20 for day in days) >= 18, "most seas should be crossable"

        rooms = fill_server()
        server.terminate()
        assert server.wait(10) == 0
        rooms[0][0].read_until("The server is stopping.")
    finally:
        server.kill()


main()
