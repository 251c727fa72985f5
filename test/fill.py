#!/usr/bin/env python3
"""Fills the built server over real sockets, with players who are there and who are away, and then stops it."""
import time

from client import Player, gather, running_server


def come_and_go():
    """Players quit or hang up in a race. If any kept their place, the server would fill too soon."""
    players = gather("early", ["ann", "bob", "cy", "di"])
    players[0].send("start 1")
    for player in players:
        player.read_reply()
    for player in players[:2]:
        player.send("quit")
    for player in players:
        player.hang_up()
    for player in players[2:]:
        assert player.resume()[-1].startswith(("Your turn", "Waiting for"))
        player.send("quit")
        player.hang_up()


def fill_with_absentees():
    """A thousand racers hang up, which is as many as may be away. Returns their rooms."""
    rooms = [gather(f"away{room}", ["ann", "bob", "cy", "di"]) for room in range(250)]
    for seed, players in enumerate(rooms):
        players[0].send(f"start {seed}")
        for player in players:
            player.read_reply()
        for player in players:
            player.hang_up()

    [extra] = gather("extra", ["ann"])
    extra.send("start 1")
    extra.read_reply()
    extra.hang_up()
    assert extra.resume()[-1] == "No: that key doesn't fit a race in that room."
    extra.hang_up()
    return rooms


def fill_server():
    """Runs a race in each of 250 full rooms, which is as many players as the server takes."""
    rooms = [gather(f"full{room}", ["ann", "bob", "cy", "di"]) for room in range(250)]
    for seed, players in enumerate(rooms):
        players[0].send(f"start {seed}")
    for seat in range(4):
        for players in rooms:
            assert [player.read_reply()[-1][:4] == "Your" for player in players].index(True) == seat
            players[seat].send("end")
    Player("late").read_until("The server is full.")
    return rooms


def main():
    with running_server() as server:
        come_and_go()
        away_rooms = fill_with_absentees()
        silent = Player("silent")
        silent.read_until("Room to Breathe")
        time.sleep(6)  # After five seconds, it no longer holds its place against a newcomer.
        rooms = fill_server()
        silent.read_until("The server is full.")

        # Those who are there give up their connections to those who were away.
        for player in sum(rooms, []):
            player.send("quit")
            player.hang_up()
        for player in sum(away_rooms, []):
            assert f"{player.name} is back." in player.resume()
        server.terminate()
        assert server.wait(10) == 0
        away_rooms[0][0].read_until("The server is stopping.")


main()
