#!/usr/bin/env python3
"""Plays whole races against the built server over real sockets.

A referee, written from README.md's rules, keeps its own sea. At every turn the server's map, list
of shoves, breathing places and scores have to agree with it. In the rough races, players shove
floes over whales, leave their own under the ice, hang up and resume, and drop out.
"""
import random
import re

from client import gather, running_server
from referee import NAMES, SYMBOLS, WAYS, Referee, name_of, seen


class Race:
    """Plays one race, and checks all that the players are shown against the referee."""

    def __init__(self, seed, count, is_rough):
        self.players = dict(zip(SYMBOLS, gather(f"race{seed}", list(NAMES.values())[:count])))
        self.players["@"].send(f"start {seed}")
        self.views = {symbol: player.read_reply() for symbol, player in self.players.items()}
        self.referee, self.rng, self.is_rough = Referee(self.views["@"]), random.Random(seed), is_rough
        self.mishaps = random.Random(-seed)

    def play(self):
        """Returns the day on which the race ended."""
        while True:
            for symbol in SYMBOLS:
                if symbol in self.players:
                    self.play_turn(symbol)
            if self.referee.is_last_day():
                break
            self.referee.night()

        for symbol, player in self.players.items():
            view = self.views[symbol]
            self.referee.check_standings(view)
            assert view[-1] == f"The race is over. {self.referee.outcome()} Type start for another.", view
            player.send("quit")
            player.read_until("Goodbye")
            player.close()
        return self.referee.day

    def play_turn(self, symbol):
        for each, view in self.views.items():
            assert view[-1].startswith("Your turn" if each == symbol else f"Waiting for {NAMES[symbol]}."), view
        self.shove(symbol)
        if self.is_rough:
            self.maybe_hang_up(symbol)
            self.maybe_drop_out(symbol)
        self.views = {symbol: self.swim(symbol)} if symbol in self.players else {}
        self.views |= {each: other.read_reply() for each, other in self.players.items() if each != symbol}

    def shove(self, symbol):
        """Tries the shoves that aren't allowed, and then makes the best of those that are."""
        referee, player, view = self.referee, self.players[symbol], self.views[symbol]
        referee.check(view, symbol)
        results = {(floe, way): referee.after_shove(floe, way) for floe in sorted(referee.floes) for way in WAYS}
        allowed = [shove for shove, result in results.items() if isinstance(result, dict)]
        listed = re.findall(r"\b([A-Z]):([nesw]+)", "\n".join(view))
        assert [(floe, way) for floe, ways in listed for way in ways] == allowed, view
        for (floe, way), result in results.items():
            if isinstance(result, str):
                player.send(f"shove {floe} {way}")
                assert result in player.read_reply()[-1]
                seen["a shove was refused for want of air"] += result == "no open water"

        def worth(shove):
            if self.is_rough:
                return len(referee.covered(results[shove])) + self.rng.random()
            return referee.progress(symbol, results[shove]) + self.rng.random()

        if allowed:
            floe, way = max(allowed, key=worth)
            referee.move_floes(results[floe, way])
            player.send(f"shove {floe} {way}")
            referee.check(player.read_reply(), symbol)

    def maybe_hang_up(self, mover):
        """Now and then a player hangs up and resumes, which the referee doesn't need to know."""
        symbol = self.mishaps.choice(list(self.players))
        if self.mishaps.random() > 0.15:
            return
        player = self.players[symbol]
        player.hang_up()
        view = player.resume()
        self.referee.check(view, symbol)
        assert view[-1].startswith("Your turn" if symbol == mover else f"Waiting for {NAMES[mover]}."), view
        for other in self.players.values():
            if other is not player:
                news = other.read_until(f"{player.name} is back.")
                assert news[-2] == f"{player.name} has lost the connection.", news
        seen["a player resumed on their own turn" if symbol == mover else "a player resumed on a rival's turn"] += 1

    def maybe_drop_out(self, mover):
        """Now and then a player leaves or quits, and more often one who has scored."""
        symbol = self.rng.choice(list(self.players))
        if len(self.players) == 1 or self.rng.random() > (0.5 if self.referee.scores[symbol] else 0.02):
            return
        player = self.players.pop(symbol)
        if self.rng.random() < 0.5:
            player.send("leave")
            player.read_until(f"{player.name} leaves.")
        else:
            player.send("quit")
            player.read_until("Goodbye")
        player.close()
        for other in self.players.values():
            other.read_until(f"{player.name} leaves.")
        self.referee.forfeit(symbol)
        seen["a player left on their own turn" if symbol == mover else "a player left on a rival's turn"] += 1

    def swim(self, symbol):
        """Swims as far east as it can, and ends the turn. Returns the view that follows."""
        referee, player = self.referee, self.players[symbol]
        air, stays = referee.open_water(), False
        for whale in referee.pod(symbol):
            to = max(sorted(referee.places(whale, air)), key=lambda cell: cell[0] + self.rng.random(), default=None)
            if referee.whales[whale] in air:
                is_left = to is None or to[0] < referee.whales[whale][0]
            else:
                is_left = self.is_rough and self.rng.random() < 0.7
            if is_left:
                stays = True
            else:
                view = expect_news(player, f"swim {whale} {name_of(to)}", referee.swim(whale, to))
        return expect_news(player, "end", referee.end_turn(symbol)) if stays else view


def expect_news(player, line, news):
    player.send(line)
    view = player.read_reply()
    assert view[:len(news)] == news, (news, view)
    return view


def main():
    with running_server():
        days = [Race(seed, 1 + seed % 4, is_rough=False).play() for seed in range(24)]
        print("The races ended on days", days)
        assert sum(day < 20 for day in days) >= 18, "most seas should be crossable"

        days = [Race(seed, 2 + seed % 3, is_rough=True).play() for seed in range(24, 36)]
        print("The rough races ended on days", days, dict(seen))
        assert len(+seen) == 8, "each rare thing should happen at least once"


main()
