#!/usr/bin/env python3
"""Lists large categories under a small memory limit."""
import time

from harness import Client, Server


def expect_listed_at_once(client, cards):
    waits = [f"{card.split()[0]} 0 0" for card in cards]
    for request, lines in [("LIST big", cards), ("DUE big", waits)]:
        started = time.monotonic()
        assert client.listing(request) == lines
        assert time.monotonic() - started < 2, request


def a_full_category_of_ordinary_cards_is_listed():
    with Server("ordinary", STET_MEMORY="32M"):
        client = Client()
        client.expect("STATION wxyz 60", "OK")
        client.stock("big", 10_000)
        expect_listed_at_once(client, [f"c{n} Artist {n} | Song {n}" for n in range(10_000)])


a_full_category_of_ordinary_cards_is_listed()
