#!/usr/bin/env python3
"""Fills the memory limit with cards, and sees what's refused and what still works."""
import socket

from harness import Client, Server, card_id


def cards_can_be_removed_when_memory_is_short():
    label = "x" * 200
    with Server("memory", STET_MEMORY="64M") as server:
        director, station = Client(), Client()
        station.expect("STATION wxyz 60", "OK")
        for category in range(10):
            director.expect(f"CATEGORY c{category}", "OK")

        # Growth stops at 70% of the limit and reservations at 75%, which leaves about 2 MB here.
        small = {
            f"small{size}": [f"s{size}-{i}" for i in range(size)]
            for size in [0, 1, 10, 32, 33, 100, 500]
        }
        for category, cards in small.items():
            director.expect(f"CATEGORY {category}", "OK")
            for card in cards:
                director.expect(f"ADD {category} {card} {label} | {label}", "OK")

        loaders = [Client() for _ in range(50)]
        added = []
        for first in range(0, 100_000, len(loaders)):
            for number, loader in enumerate(loaders, first):
                loader.send(f"ADD c{number // 10_000} {card_id(number)} {label} | {label}")
            replies = [loader.receive() for loader in loaders]
            added += [card_id(n) for n, reply in enumerate(replies, first) if reply == "OK"]
            if set(replies) != {"OK"}:
                break
        assert set(replies) - {"OK"} == {"ERR unavailable"}
        station.expect("REST c0 180", "ERR unavailable")
        director.expect(f"EDIT {added[0]} Cher | Believe", "ERR unavailable")
        director.expect(f"REMOVE {added.pop()}", "OK")

        # It takes a listing to find out what can be removed. The loaders hold half of that 2 MB.
        for loader in loaders:
            loader.socket.shutdown(socket.SHUT_RDWR)
        for category, cards in small.items():
            assert director.rotation(category) == cards
            assert station.listing(f"DUE {category}") == [f"{card} 0 0" for card in cards]
        director.expect("LIST missing", "ERR no_such_category")

        # A large listing waits 30 seconds for memory, unless its client has stopped sending.
        for client, request in [(director, "LIST c0"), (station, "DUE c0")]:
            client.send(request)
            client.socket.shutdown(socket.SHUT_WR)
            assert client.receive() == "ERR unavailable"
        server.stop()

    with Server("memory"):
        client = Client()
        kept = [card for category in range(10) for card in client.rotation(f"c{category}")]
        assert sorted(kept) == added


cards_can_be_removed_when_memory_is_short()
