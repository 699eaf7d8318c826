#!/usr/bin/env python3
"""Tries the built server on real sockets and a real disk."""
import os
import resource
import socket
import subprocess
import time

from harness import Client, Server


def confirmed_changes_survive_a_kill():
    with Server("killed"):
        client = Client()
        client.expect("CATEGORY hits", "OK")
        client.expect("ADD hits a1 ABBA | Waterloo", "OK")
        client.expect("ADD hits b1 Blondie | Call Me", "OK")
        client.expect("STATION wxyz 60", "OK")
        client.expect("TAKE hits", "CARD a1 ABBA | Waterloo")

    with Server("killed") as server:
        client = Client()
        assert client.rotation("hits") == ["b1", "a1"]
        server.stop()


def the_data_is_private_and_a_port_in_use_is_an_error():
    with Server("private"):
        Client().expect("CATEGORY hits", "OK")
        for folder, _, files in os.walk("private"):
            for path in [folder] + [f"{folder}/{name}" for name in files]:
                assert os.stat(path).st_mode & 0o077 == 0, path
        assert subprocess.run(Server("second").command, timeout=60).returncode == 1


def a_line_of_stations_is_served_in_order():
    with Server("line") as server:
        director = Client()
        director.expect("CATEGORY hits", "OK")
        director.expect("CATEGORY new", "OK")

        # A station joins the line as soon as its OK is sent, before the next one's STATION is saved.
        stations = [Client() for _ in range(1_000)]
        for i, station in enumerate(stations):
            station.expect(f"STATION s{i} 60\nTAKE hits", "OK")
        director.expect("STATION one-too-many 60", "ERR full")
        director.expect("STATION s0 60", "OK")
        started = time.monotonic()
        director.expect("TAKE hits 1", "TIMEOUT")
        assert time.monotonic() - started >= 1

        for station in stations[::2]:
            station.socket.shutdown(socket.SHUT_RDWR)
        director.expect("TAKE hits 1", "TIMEOUT")  # This gives the server time to notice.

        # The first station can only air the last card, so the line waits until all eight are in.
        stayers = stations[1::2]
        director.expect("ADD new c0 Artist 0 | Song", "OK")
        director.expect("STATION s1 60", "OK")
        director.expect("TAKE new", "CARD c0 Artist 0 | Song")
        for i in range(7):
            director.expect(f"ADD hits old{i} Artist 0 | Song", "OK")
        director.expect("ADD hits c1 Artist 1 | Song", "OK")

        assert stayers[0].receive() == "CARD c1 Artist 1 | Song"
        order = [f"old{i}" for i in range(7)] + ["c1"]
        for i, station in enumerate(stayers[1:]):
            assert station.receive().split()[1] == order[i % 8]
        server.stop()


def a_mistyped_category_is_always_refused():
    with Server("mistyped"):
        stations = [Client() for _ in range(20)]
        for i, station in enumerate(stations):
            station.expect(f"STATION s{i} 60", "OK")
        for request in ["TAKE nope 0", "TAKE nope 5", "TAKE nope"] * 1_000:
            for station in stations:
                station.send(request)
            assert all(station.receive() == "ERR no_such_category" for station in stations), request


def card_id(number):
    return f"{number:064}"


def the_largest_catalog_works():
    # U+FDFA stands for 18 characters, so this artist has the longest key, and so do c0's titles.
    artist = "\ufdfa" * 66 + "aa"
    titles = ["\ufdfa" * 66 + "tt"] + ["t" * 200] * 9
    with Server("largest") as server:
        director = Client()
        for category in range(11):
            director.expect(f"CATEGORY c{category}", "OK")

        # Clients that add at once share their syncs.
        loaders = [Client() for _ in range(200)]
        for first in range(0, 100_000, len(loaders)):
            for number, loader in enumerate(loaders, first):
                category = number // 10_000
                loader.send(f"ADD c{category} {card_id(number)} {artist} | {titles[category]}")
            assert all(loader.receive() == "OK" for loader in loaders)
            if first + len(loaders) == 10_000:
                director.expect("ADD c0 extra Cher | Believe", "ERR full")
        director.expect("ADD c10 extra Cher | Believe", "ERR full")
        director.expect(f"MOVE {card_id(0)} c1", "ERR full")
        director.expect(f"MOVE {card_id(0)} c0", "OK")
        before = director.rotation("c0")
        assert sorted(before) == [card_id(n) for n in range(10_000)] and before[-1] == card_id(0)

        # After a take of each song, every try has to look at a whole category.
        director.expect("STATION wxyz 0", "OK")
        director.expect("TAKE c1", f"CARD {director.rotation('c1')[0]} {artist} | {titles[1]}")
        first_minute = int(time.time() // 60)
        director.expect("TAKE c0", f"CARD {before[0]} {artist} | {titles[0]}")
        for category, loader in enumerate(loaders[:10]):
            loader.expect(f"STATION wxyz 60\nTAKE c{category} 2", "OK")
        assert all(loader.receive() == "TIMEOUT" for loader in loaders[:10])

        # The last card was just played, so no edit lets it air.
        director.expect(f"EDIT {before[0]} {artist[:-1]}b | {titles[0][:-1]}u", "OK")

        # With no separation, they have to look up each card's song as well.
        director.expect("STATION wxyz 0", "OK")
        for category, loader in enumerate(loaders[:10]):
            loader.expect(f"REST c{category} 1440\nTAKE c{category} 2", "OK")
        assert all(loader.receive() == "TIMEOUT" for loader in loaders[:10])
        server.stop()

    with Server("largest"):
        client = Client()
        assert client.rotation("c0") == before[1:] + before[:1]
        client.expect("STATION wxyz 60", "OK")
        client.expect("TAKE c9 0", "TIMEOUT")

        due = client.listing("DUE c0")
        passed = 60 - int(due[0].split()[1])
        assert 0 <= passed <= time.time() // 60 - first_minute
        assert due == [f"{card} {60 - passed} {1440 - passed}" for card in before[1:] + before[:1]]


def a_card_is_edited_in_a_full_category():
    with Server("edited"):
        director = Client()
        director.expect("CATEGORY big", "OK")
        cards = [f"c{i} Artist {i} | Song" for i in range(1, 10_001)]
        for first in range(0, len(cards), 500):
            director.send("\n".join(f"ADD big {card}" for card in cards[first : first + 500]))
            assert all(director.receive() == "OK" for _ in range(500))
        director.expect("EDIT c5000 Cher | Believe", "OK")
        cards[4_999] = "c5000 Cher | Believe"
        assert director.listing("LIST big") == cards


def an_edit_follows_every_station_or_is_refused_for_memory():
    # Each of these edits gives 1,000 stations a play with the longest keys, so they don't all fit.
    labels = ["\ufdfa" * 65 + f"{i:04}" for i in range(2_000)]
    with Server("followed", STET_MEMORY="64M") as server:
        director = Client()
        director.expect("CATEGORY hits", "OK")
        director.expect("ADD hits b1 Blondei | Call Me", "OK")
        for i in range(1_000):
            director.expect(f"STATION s{i} 60", "OK")
            director.expect("TAKE hits", "CARD b1 Blondei | Call Me")

        editors = [Client() for _ in range(50)]
        replies = {}
        for first in range(0, len(labels), len(editors)):
            for label, editor in zip(labels[first:], editors):
                editor.send(f"EDIT b1 {label} | {label}")
            replies |= {label: editor.receive() for label, editor in zip(labels[first:], editors)}
        assert set(replies.values()) == {"OK", "ERR unavailable"}
        server.stop()

    with Server("followed"):
        client = Client()
        confirmed = [[f"b1 {label} | {label}"] for label in labels if replies[label] == "OK"]
        assert client.listing("LIST hits") in confirmed
        for i in range(1_000):
            client.expect(f"STATION s{i} 60", "OK")
            client.expect("TAKE hits 0", "TIMEOUT")


def a_category_is_listed_whole_while_it_grows():
    with Server("growing"):
        director, reader = Client(), Client()
        director.expect("CATEGORY hits", "OK")
        cards = [f"c{i}" for i in range(2_000)]
        director.send("\n".join(f"ADD hits {card} ABBA | SOS" for card in cards))
        for confirmed in range(1, len(cards) + 1):
            assert director.receive() == "OK"
            if confirmed % 20 == 0:
                listed = reader.rotation("hits")
                assert len(listed) >= confirmed and listed == cards[: len(listed)]


def cards_can_be_removed_when_memory_is_short():
    label = "x" * 200
    with Server("memory", STET_MEMORY="64M") as server:
        director, station = Client(), Client()
        station.expect("STATION wxyz 60", "OK")
        for category in range(10):
            director.expect(f"CATEGORY c{category}", "OK")

        # Growth stops at 70% of the limit and reservations at 75%, which leaves about 2 MB here.
        small = {
            f"small{size}": [f"s{size}-{i}" for i in range(size)]
            for size in [0, 1, 10, 32, 33, 100, 500]
        }
        for category, cards in small.items():
            director.expect(f"CATEGORY {category}", "OK")
            for card in cards:
                director.expect(f"ADD {category} {card} {label} | {label}", "OK")

        loaders = [Client() for _ in range(50)]
        added = []
        for first in range(0, 100_000, len(loaders)):
            for number, loader in enumerate(loaders, first):
                loader.send(f"ADD c{number // 10_000} {card_id(number)} {label} | {label}")
            replies = [loader.receive() for loader in loaders]
            added += [card_id(n) for n, reply in enumerate(replies, first) if reply == "OK"]
            if set(replies) != {"OK"}:
                break
        assert set(replies) - {"OK"} == {"ERR unavailable"}
        station.expect("REST c0 180", "ERR unavailable")
        director.expect(f"EDIT {added[0]} Cher | Believe", "ERR unavailable")
        director.expect(f"REMOVE {added.pop()}", "OK")

        # It takes a listing to find out what can be removed. The loaders hold half of that 2 MB.
        for loader in loaders:
            loader.socket.shutdown(socket.SHUT_RDWR)
        for category, cards in small.items():
            assert director.rotation(category) == cards
            assert station.listing(f"DUE {category}") == [f"{card} 0 0" for card in cards]
        director.expect("LIST missing", "ERR no_such_category")

        # A large listing waits 30 seconds for memory, unless its client has stopped sending.
        for client, request in [(director, "LIST c0"), (station, "DUE c0")]:
            client.send(request)
            client.socket.shutdown(socket.SHUT_WR)
            assert client.receive() == "ERR unavailable"
        server.stop()

    with Server("memory"):
        client = Client()
        kept = [card for category in range(10) for card in client.rotation(f"c{category}")]
        assert sorted(kept) == added


_, most_files = resource.getrlimit(resource.RLIMIT_NOFILE)
resource.setrlimit(resource.RLIMIT_NOFILE, (min(most_files, 4_096), most_files))

confirmed_changes_survive_a_kill()
the_data_is_private_and_a_port_in_use_is_an_error()
a_line_of_stations_is_served_in_order()
a_mistyped_category_is_always_refused()
the_largest_catalog_works()
a_card_is_edited_in_a_full_category()
an_edit_follows_every_station_or_is_refused_for_memory()
a_category_is_listed_whole_while_it_grows()
cards_can_be_removed_when_memory_is_short()
