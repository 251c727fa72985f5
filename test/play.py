#!/usr/bin/env python3
"""Drives the built server over real sockets, as a player's client would."""
import os
import socket
import subprocess

PORT = int(os.environ["PORT"])


class Player:
    def __init__(self, name):
        self.name = name
        self.socket = socket.create_connection(("127.0.0.1", PORT), timeout=60)
        self.lines = self.socket.makefile("r")
        self.read_until("Room to Breathe")

    def send(self, line):
        self.socket.sendall(f"{line}\n".encode())

    def read_until(self, *starts):
        """Returns the lines up to and including the first that has one of these beginnings."""
        lines = []
        for line in self.lines:
            lines.append(line.rstrip("\n"))
            if line.startswith(starts):
                return lines
        raise AssertionError(f"{self.name} was disconnected after {lines}")


def gather(room, names):
    players = [Player(name) for name in names]
    for player in players:
        player.send(f"join {room} {player.name}")
        player.read_until(f"{player.name} joins.")
    return players


def main():
    command = [os.environ["PROGRAM"], "--listen", f"127.0.0.1:{PORT}"]
    server = subprocess.Popen(command, stdout=subprocess.PIPE, text=True)
    try:
        assert server.stdout.readline().startswith("listening on")
        gather("arctic", ["ann", "bob"])
        server.terminate()
        assert server.wait(10) == 0
    finally:
        server.kill()


main()
