#!/usr/bin/env python3
"""Fills the built server with players over real sockets, and then stops it."""
import resource
import socket
import time

from client import Player, gather, running_server


def come_and_go():
    """Players quit or hang up in a race. If any kept their place, the server would fill too soon."""
    players = gather("early", ["ann", "bob", "cy", "di"])
    players[0].send("start 1")
    for player in players[:2]:
        player.send("quit")
    for player in players:
        player.socket.shutdown(socket.SHUT_WR)
        player.lines.read()
        player.close()


def fill_server():
    """Runs a race in each of 250 full rooms, which is as many players as the server takes."""
    rooms = [gather(f"full{room}", ["ann", "bob", "cy", "di"]) for room in range(250)]
    for seed, players in enumerate(rooms):
        players[0].send(f"start {seed}")
    for seat in range(4):
        for players in rooms:
            assert [player.read_reply()[-1][:4] == "Your" for player in players].index(True) == seat
            players[seat].send("end")
    Player("late").read_until("The server is full.")
    return rooms


def main():
    _, most_files = resource.getrlimit(resource.RLIMIT_NOFILE)
    resource.setrlimit(resource.RLIMIT_NOFILE, (min(most_files, 4096), most_files))
    with running_server() as server:
        come_and_go()
        silent = Player("silent")
        silent.read_until("Room to Breathe")
        time.sleep(6)  # After five seconds, it no longer holds its place against a newcomer.
        rooms = fill_server()
        silent.read_until("The server is full.")
        server.terminate()
        assert server.wait(10) == 0
        rooms[0][0].read_until("The server is stopping.")


main()
