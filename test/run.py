#!/usr/bin/env python3
"""Tries the built server on real sockets and a real disk, with its longest line and most cards."""
import os
import resource
import socket
import subprocess
import time

from harness import Client, Server, card_id


def confirmed_changes_survive_a_kill():
    with Server("killed"):
        client = Client()
        client.expect("CATEGORY hits", "OK")
        client.expect("ADD hits a1 ABBA | Waterloo", "OK")
        client.expect("ADD hits b1 Blondie | Call Me", "OK")
        client.expect("STATION wxyz 60", "OK")
        client.expect("TAKE hits", "CARD a1 ABBA | Waterloo")

    with Server("killed") as server:
        client = Client()
        assert client.rotation("hits") == ["b1", "a1"]
        server.stop()


def the_data_is_private_and_a_port_in_use_is_an_error():
    with Server("private"):
        Client().expect("CATEGORY hits", "OK")
        for folder, _, files in os.walk("private"):
            for path in [folder] + [f"{folder}/{name}" for name in files]:
                assert os.stat(path).st_mode & 0o077 == 0, path
        assert subprocess.run(Server("second").command, timeout=60).returncode == 1


def a_line_of_stations_is_served_in_order():
    with Server("line") as server:
        director = Client()
        director.expect("CATEGORY hits", "OK")
        director.expect("CATEGORY new", "OK")

        # A station joins the line as soon as its OK is sent, before the next one's STATION is saved.
        stations = [Client() for _ in range(1_000)]
        for i, station in enumerate(stations):
            station.expect(f"STATION s{i} 60\nTAKE hits", "OK")
        director.expect("STATION one-too-many 60", "ERR full")
        director.expect("STATION s0 60", "OK")
        started = time.monotonic()
        director.expect("TAKE hits 1", "TIMEOUT")
        assert time.monotonic() - started >= 1

        for station in stations[::2]:
            station.socket.shutdown(socket.SHUT_RDWR)
        director.expect("TAKE hits 1", "TIMEOUT")  # This gives the server time to notice.

        # The first station can only air the last card, so the line waits until all eight are in.
        stayers = stations[1::2]
        director.expect("ADD new c0 Artist 0 | Song", "OK")
        director.expect("STATION s1 60", "OK")
        director.expect("TAKE new", "CARD c0 Artist 0 | Song")
        for i in range(7):
            director.expect(f"ADD hits old{i} Artist 0 | Song", "OK")
        director.expect("ADD hits c1 Artist 1 | Song", "OK")

        assert stayers[0].receive() == "CARD c1 Artist 1 | Song"
        order = [f"old{i}" for i in range(7)] + ["c1"]
        for i, station in enumerate(stayers[1:]):
            assert station.receive().split()[1] == order[i % 8]
        server.stop()


def a_mistyped_category_is_always_refused():
    with Server("mistyped"):
        stations = [Client() for _ in range(20)]
        for i, station in enumerate(stations):
            station.expect(f"STATION s{i} 60", "OK")
        for request in ["TAKE nope 0", "TAKE nope 5", "TAKE nope"] * 1_000:
            for station in stations:
                station.send(request)
            assert all(station.receive() == "ERR no_such_category" for station in stations), request


def the_largest_catalog_works():
    # U+FDFA stands for 18 characters, so this artist has the longest key, and so do c0's titles.
    artist = "\ufdfa" * 66 + "aa"
    titles = ["\ufdfa" * 66 + "tt"] + ["t" * 200] * 9
    with Server("largest") as server:
        director = Client()
        for category in range(11):
            director.expect(f"CATEGORY c{category}", "OK")

        # Clients that add at once share their syncs.
        loaders = [Client() for _ in range(200)]
        for first in range(0, 100_000, len(loaders)):
            for number, loader in enumerate(loaders, first):
                category = number // 10_000
                loader.send(f"ADD c{category} {card_id(number)} {artist} | {titles[category]}")
            assert all(loader.receive() == "OK" for loader in loaders)
            if first + len(loaders) == 10_000:
                director.expect("ADD c0 extra Cher | Believe", "ERR full")
        director.expect("ADD c10 extra Cher | Believe", "ERR full")
        director.expect(f"MOVE {card_id(0)} c1", "ERR full")
        director.expect(f"MOVE {card_id(0)} c0", "OK")
        before = director.rotation("c0")
        assert sorted(before) == [card_id(n) for n in range(10_000)] and before[-1] == card_id(0)

        # After a take of each song, every try has to look at a whole category.
        director.expect("STATION wxyz 0", "OK")
        director.expect("TAKE c1", f"CARD {director.rotation('c1')[0]} {artist} | {titles[1]}")
        first_minute = int(time.time() // 60)
        director.expect("TAKE c0", f"CARD {before[0]} {artist} | {titles[0]}")
        for category, loader in enumerate(loaders[:10]):
            loader.expect(f"STATION wxyz 60\nTAKE c{category} 2", "OK")
        assert all(loader.receive() == "TIMEOUT" for loader in loaders[:10])

        # The last card was just played, so no edit lets it air.
        director.expect(f"EDIT {before[0]} {artist[:-1]}b | {titles[0][:-1]}u", "OK")

        # With no separation, they have to look up each card's song as well.
        director.expect("STATION wxyz 0", "OK")
        for category, loader in enumerate(loaders[:10]):
            loader.expect(f"REST c{category} 1440\nTAKE c{category} 2", "OK")
        assert all(loader.receive() == "TIMEOUT" for loader in loaders[:10])
        server.stop()

    with Server("largest"):
        client = Client()
        assert client.rotation("c0") == before[1:] + before[:1]
        client.expect("STATION wxyz 60", "OK")
        client.expect("TAKE c9 0", "TIMEOUT")

        due = client.listing("DUE c0")
        passed = 60 - int(due[0].split()[1])
        assert 0 <= passed <= time.time() // 60 - first_minute
        assert due == [f"{card} {60 - passed} {1440 - passed}" for card in before[1:] + before[:1]]


_, most_files = resource.getrlimit(resource.RLIMIT_NOFILE)
resource.setrlimit(resource.RLIMIT_NOFILE, (min(most_files, 4_096), most_files))

confirmed_changes_survive_a_kill()
the_data_is_private_and_a_port_in_use_is_an_error()
a_line_of_stations_is_served_in_order()
a_mistyped_category_is_always_refused()
the_largest_catalog_works()
