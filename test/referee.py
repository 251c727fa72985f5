"""A referee, written from README.md's rules, that keeps its own sea. The scripts in this folder share it."""
import collections
import re

WIDTH, HEIGHT, BAY = 24, 10, 22
CELLS = {(x, y) for x in range(WIDTH) for y in range(HEIGHT)}
WAYS = {"n": (0, -1), "e": (1, 0), "s": (0, 1), "w": (-1, 0)}
SYMBOLS = "@&%$"
NAMES = dict(zip(SYMBOLS, ["ann", "bob", "cy", "di"]))

seen = collections.Counter()  # How often each rare thing has happened.


def step(cell, way):
    return (cell[0] + WAYS[way][0], cell[1] + WAYS[way][1])


def name_of(cell):
    return f"{chr(ord('a') + cell[1])}{cell[0] + 1}"


def read_map(view):
    """Returns what's drawn in each cell, and the cells inside each floe's outline."""
    top = next(at for at, line in enumerate(view) if line.startswith("    1  2"))
    rows = [line.ljust(80) for line in view[top + 1:]]
    faces = {(x, y): rows[2 * y + 1][3 * x + 3:3 * x + 5] for x, y in CELLS}
    floes = {}
    for label, face in faces.items():
        if face[1].isupper():
            cells = [label]
            for x, y in cells:
                walls = {"n": rows[2 * y][3 * x + 3], "s": rows[2 * y + 2][3 * x + 3],
                         "w": rows[2 * y + 1][3 * x + 2], "e": rows[2 * y + 1][3 * x + 5]}
                inside = [step((x, y), way) for way in WAYS if walls[way] == " "]
                cells += [cell for cell in inside if cell not in cells]
            floes[face[1]] = set(cells)
    return faces, floes


class Referee:
    def __init__(self, view):
        faces, self.floes = read_map(view)
        self.water = {cell for cell in CELLS if faces[cell] != "##"}
        self.whales = {face: cell for cell, face in faces.items() if face[0] in SYMBOLS}
        self.slush, self.new_ice = set(), set()
        self.scores = {symbol: 0 for symbol in SYMBOLS if self.pod(symbol)}
        self.day, self.has_anyone_arrived = 1, False

    def open_water(self, floes=None):
        return self.water.difference(self.new_ice, *(floes or self.floes).values())

    def within(self, start, steps):
        cells = {start}
        for _ in range(steps):
            cells |= {step(cell, way) for cell in cells for way in WAYS} & self.water
        return cells

    def places(self, whale, air):
        if self.whales[whale] in air:
            return (self.within(self.whales[whale], 4) & air) - set(self.whales.values())
        return self.within(self.whales[whale], 2) & air

    def after_shove(self, floe, way):
        """Returns the floes after a shove, or the words that its refusal has to have."""
        floes, moving = dict(self.floes), [floe]
        for name in moving:
            floes[name] = {step(cell, way) for cell in floes[name]}
            moving += [other for other in floes if other not in moving and floes[other] & floes[name]]
        if not all(cells <= self.water for cells in floes.values()):
            return "land blocks"
        air = self.open_water(floes)
        if not all(self.within(cell, 2) & air for cell in self.whales.values()):
            return "no open water"
        return floes

    def move_floes(self, floes):
        self.floes = floes
        self.slush.difference_update(*floes.values())
        self.new_ice.difference_update(*floes.values())

    def pod(self, symbol):
        return sorted(whale for whale in self.whales if whale[0] == symbol)

    def progress(self, symbol, floes):
        air = self.open_water(floes)
        return sum(max(self.places(whale, air), default=(0, 0))[0] for whale in self.pod(symbol))

    def covered(self, floes=None):
        air = self.open_water(floes)
        return [whale for whale, cell in sorted(self.whales.items()) if cell not in air]

    def swim(self, whale, to):
        """Returns the news of it."""
        news = [f"{whale} swims from {name_of(self.whales[whale])} to {name_of(to)}."]
        self.whales[whale] = to
        if to[0] >= BAY:
            del self.whales[whale]
            self.has_anyone_arrived = True
            self.scores[whale[0]] += 21 - self.day
            news.append(f"{whale} is in the bay! {NAMES[whale[0]]} scores {21 - self.day}.")
        return news

    def end_turn(self, symbol):
        """Brings up the pod's covered whales, and returns the news of it."""
        news = [f"{NAMES[symbol]} ends the turn."]
        covered = [whale for whale in self.covered() if whale[0] == symbol]
        for whale in covered:
            x, y = self.whales[whale]
            ranked = sorted((abs(to[0] - x) + abs(to[1] - y), to) for to in self.places(whale, self.open_water()))
            news += [f"{whale} has to come up for air."] + self.swim(whale, ranked[0][1])
            ties = [to for distance, to in ranked if distance == ranked[0][0]]
            seen["a whale came up north rather than south"] += len(ties) > 1 and ties[0][0] == ties[1][0]
        seen["several whales came up at once"] += len(covered) > 1
        return news

    def forfeit(self, symbol):
        for whale in self.pod(symbol):
            del self.whales[whale]
        score = self.scores.pop(symbol)
        seen["the leader left"] += score > max(self.scores.values())

    def is_last_day(self):
        return self.day == 20 or not all(map(self.pod, self.scores))

    def outcome(self):
        best = max(self.scores.values())
        winners = [NAMES[symbol] for symbol, score in self.scores.items() if score == best]
        if best == 0:
            return "Everyone who scored has left." if self.has_anyone_arrived else "Nobody reached the bay."
        return f"{winners[0]} wins." if len(winners) == 1 else f"{' and '.join(winners)} share the win."

    def night(self):
        self.day += 1
        air = self.open_water()
        unused = air.difference(*(self.within(at, 0 if at in air else 2) for at in self.whales.values()))
        cracks = {cell for cell in unused if cell[0] < BAY
                  and any(all(step(cell, way) not in air for way in sides) for sides in ("ns", "ew"))}
        self.new_ice |= cracks & self.slush
        self.slush = cracks - self.slush

    def check_standings(self, view):
        assert any(line.startswith(f"Day {self.day} of 20.") for line in view), view
        expected = []
        for symbol, score in self.scores.items():
            places = ", ".join(f"{whale} {name_of(self.whales[whale])}" for whale in self.pod(symbol))
            expected.append(f"{NAMES[symbol]} has {score} points: {places or 'all in the bay'}.")
        assert [line for line in view if " points: " in line] == expected, view

    def check(self, view, symbol):
        self.check_standings(view)
        faces, floes = read_map(view)
        assert floes == self.floes, view
        air, marked = self.open_water(), set()
        for whale in self.pod(symbol):
            line = next(line for line in view if line.startswith(whale) and "can reach" in line)
            places = self.places(whale, air)
            assert set(re.findall(r"\b[a-j]\d+", line)) == set(map(name_of, places)), view
            marked |= places
        for cell, face in faces.items():
            if cell in self.whales.values():
                assert self.whales[face] == cell, view
            elif cell in air:
                expected = ("()", "(:") if cell in marked else ("~~", "::")
                assert face == expected[cell in self.slush], view
            else:
                assert (face == "//") == (cell in self.new_ice), view
