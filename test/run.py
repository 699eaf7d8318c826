#!/usr/bin/env python3
"""Tries the built server on real sockets and a real disk. The runner sets PROGRAM and PORT."""
import os
import socket
import subprocess

PORT = int(os.environ["PORT"])


class Server:
    def __enter__(self):
        command = [os.environ["PROGRAM"], "--listen", f"127.0.0.1:{PORT}"]
        self.process = subprocess.Popen(command, stdout=subprocess.PIPE)
        assert self.process.stdout.readline().startswith(b"listening on")
        return self

    def __exit__(self, *_):
        self.process.kill()
        self.process.wait()

    def stop(self):
        self.process.terminate()
        assert self.process.wait(30) == 0


class Client:
    def __init__(self):
        self.socket = socket.create_connection(("127.0.0.1", PORT), timeout=60)
        self.replies = self.socket.makefile(encoding="utf-8")

    def send(self, request):
        self.socket.sendall(f"{request}\n".encode())

    def receive(self):
        return self.replies.readline().rstrip("\n")

    def expect(self, request, expected):
        self.send(request)
        reply = self.receive()
        assert reply == expected, f"{request} got {reply}"

    def rotation(self, category):
        self.send(f"LIST {category}")
        count = int(self.receive().removeprefix("OK "))
        return [self.receive().split()[0] for _ in range(count)]


def confirmed_changes_survive_a_kill():
    with Server():
        client = Client()
        client.expect("CATEGORY hits", "OK")
        client.expect("ADD hits a1 ABBA | Waterloo", "OK")
        client.expect("ADD hits b1 Blondie | Call Me", "OK")
        client.expect("STATION wxyz 60", "OK")
        client.expect("TAKE hits", "CARD a1 ABBA | Waterloo")

    with Server() as server:
        client = Client()
        assert client.rotation("hits") == ["b1", "a1"]
        server.stop()


confirmed_changes_survive_a_kill()
