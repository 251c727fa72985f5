"""Starts the built server, and connects players to it. The scripts in this folder share it."""
import contextlib
import fcntl
import os
import resource
import socket
import subprocess

PORT = int(os.environ["PORT"])
RESUME_ADVICE = "If you lose your connection, type: "
LONGEST_TEXT = "x" * 252  # With say and a space, it makes a full line.


@contextlib.contextmanager
def running_server(is_alone=False):
    """The scripts run side by side, so one that times the server waits until no other is running one."""
    _, most_files = resource.getrlimit(resource.RLIMIT_NOFILE)  # A full server takes 1,000 at each end.
    resource.setrlimit(resource.RLIMIT_NOFILE, (min(most_files, 4096), most_files))
    command = [os.environ["PROGRAM"], "--listen", f"127.0.0.1:{PORT}"]
    with open(__file__) as lock:
        fcntl.flock(lock, fcntl.LOCK_EX if is_alone else fcntl.LOCK_SH)
        server = subprocess.Popen(command, stdout=subprocess.PIPE, text=True)
        try:
            assert server.stdout.readline().startswith("listening on")
            yield server
        finally:
            server.kill()
            server.wait()


class Player:
    def __init__(self, name, is_narrow=False):
        """A narrow connection holds little that hasn't been read."""
        self.name, self.is_narrow, self.resume_line = name, is_narrow, None
        self.connect()

    def connect(self):
        self.socket = socket.socket()
        if self.is_narrow:
            self.socket.setsockopt(socket.SOL_SOCKET, socket.SO_RCVBUF, 4096)
            self.socket.setsockopt(socket.IPPROTO_TCP, socket.TCP_MAXSEG, 1460)
        self.socket.settimeout(60)
        self.socket.connect(("127.0.0.1", PORT))
        self.lines = self.socket.makefile("r")

    def send(self, line):
        self.socket.sendall(f"{line}\n".encode())

    def say_full_lines(self, count):
        self.send("\n".join([f"say {LONGEST_TEXT}"] * count))

    def drop_in(self, room):
        """Joins, says ten full lines and leaves, with no wait for a reply."""
        self.send(f"join {room} {self.name}")
        self.say_full_lines(10)
        self.send("leave")

    def read_until(self, *starts):
        """Returns the lines up to and including the first that has one of these beginnings."""
        lines = []
        for line in self.lines:
            lines.append(line.rstrip("\n"))
            if line.startswith(RESUME_ADVICE):
                self.resume_line = lines[-1].removeprefix(RESUME_ADVICE)
            if line.startswith(starts):
                return lines
        raise AssertionError(f"{self.name} was disconnected after {lines[-20:]}")

    def read_reply(self):
        return self.read_until("Your turn", "Waiting for", "The race is over", "No:")

    def hang_up(self):
        """Closes the connection once the server has let go of it."""
        self.socket.shutdown(socket.SHUT_WR)
        self.lines.read()
        self.close()

    def resume(self):
        """Returns the reply, on a new connection."""
        self.connect()
        self.send(self.resume_line)
        return self.read_reply()

    def close(self):
        self.lines.close()
        self.socket.close()


def gather(room, names, is_narrow=False):
    players = [Player(name, is_narrow) for name in names]
    for player in players:
        player.send(f"join {room} {player.name}")
        player.read_until("Type start")
    return players


def watch(room, name, is_narrow=False):
    """Joins a room in which a race is on."""
    watcher = Player(name, is_narrow)
    watcher.send(f"join {room} {name}")
    watcher.read_until("A race is on.")
    return watcher
