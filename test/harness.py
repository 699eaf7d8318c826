"""The built server and a client of it, for the scripts. The runner sets PROGRAM and PORT."""
import os
import re
import socket
import subprocess

PORT = int(os.environ["PORT"])


def card_id(number):
    """A card's name that's as long as one can be."""
    return f"{number:064}"


class Server:
    def __init__(self, folder, **settings):
        self.environment = os.environ | settings
        self.command = [os.environ["PROGRAM"], "--listen", f"127.0.0.1:{PORT}", "--data", folder]

    def __enter__(self):
        # With no umask, only the server itself can keep its files private.
        self.process = subprocess.Popen(
            self.command, stdout=subprocess.PIPE, env=self.environment, umask=0
        )
        assert self.process.stdout.readline().startswith(b"listening on")
        return self

    def __exit__(self, *_):
        self.process.kill()
        self.process.wait()

    def stop(self):
        self.process.terminate()
        assert self.process.wait(30) == 0


class Client:
    def __init__(self):
        self.socket = socket.create_connection(("127.0.0.1", PORT), timeout=60)
        self.replies = self.socket.makefile(encoding="utf-8")

    def send(self, request):
        self.socket.sendall(f"{request}\n".encode())

    def receive(self):
        return self.replies.readline().rstrip("\n")

    def ask(self, request):
        self.send(request)
        return self.receive()

    def expect(self, request, expected):
        reply = self.ask(request)
        assert reply == expected, f"{request} got {reply}"

    def expect_all(self, requests, pattern="OK"):
        """Sends the requests without waiting for each reply, and expects each to match in full."""
        for first in range(0, len(requests), 500):
            batch = requests[first : first + 500]
            self.send("\n".join(batch))
            for request in batch:
                reply = self.receive()
                assert re.fullmatch(pattern, reply), f"{request} got {reply}"

    def stock(self, category, count):
        self.expect(f"CATEGORY {category}", "OK")
        self.expect_all([f"ADD {category} c{n} Artist {n} | Song {n}" for n in range(count)])

    def listing(self, request):
        reply = self.ask(request)
        assert reply.startswith("OK "), f"{request} got {reply}"
        count = int(reply.removeprefix("OK "))
        return [self.receive() for _ in range(count)]

    def rotation(self, category):
        return [line.split()[0] for line in self.listing(f"LIST {category}")]
