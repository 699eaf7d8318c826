#!/usr/bin/env python3
"""Lists large categories, under a small memory limit and while they grow."""
import random
import time

from harness import Client, Server


def expect_listed_at_once(client, cards):
    waits = [f"{card.split()[0]} 0 0" for card in cards]
    for request, lines in [("LIST big", cards), ("DUE big", waits)]:
        started = time.monotonic()
        assert client.listing(request) == lines
        assert time.monotonic() - started < 2, request


def a_full_category_of_ordinary_cards_is_listed():
    with Server("ordinary", STET_MEMORY="32M"):
        client = Client()
        client.expect("STATION wxyz 60", "OK")
        client.stock("big", 10_000)
        expect_listed_at_once(client, [f"c{n} Artist {n} | Song {n}" for n in range(10_000)])


def a_listing_that_fits_is_given(seed):
    """Whatever the cards are, room for a few copies of the reply is enough."""
    draw = random.Random(seed)
    widths = [draw.choice([1, 8, 40, most]) for most in [64, 200, 200]]
    cards = [
        "{} {} | {}".format(*[str(n).zfill(draw.randint(1, width)) for width in widths])
        for n in range(draw.randint(7_000, 10_000))
    ]
    reply_size = sum(len(card) + 1 for card in cards)
    data_size = (4 << 20) + 400 * len(cards) + 2 * reply_size
    limit = (data_size + 5 * reply_size) / 0.7
    with Server(f"drawn-{seed}", STET_MEMORY=f"{max(int(limit) >> 20, 16)}M"):
        client = Client()
        client.expect_all(["STATION wxyz 60", "CATEGORY big"])
        client.expect_all([f"ADD big {card}" for card in cards])
        expect_listed_at_once(client, cards)


def a_category_is_listed_whole_while_it_grows():
    with Server("growing"):
        director, reader = Client(), Client()
        director.expect("CATEGORY hits", "OK")
        cards = [f"c{i}" for i in range(2_000)]
        director.send("\n".join(f"ADD hits {card} ABBA | SOS" for card in cards))
        for confirmed in range(1, len(cards) + 1):
            assert director.receive() == "OK"
            if confirmed % 20 == 0:
                listed = reader.rotation("hits")
                assert len(listed) >= confirmed and listed == cards[: len(listed)]


a_full_category_of_ordinary_cards_is_listed()
for seed in range(8):
    a_listing_that_fits_is_given(seed)
a_category_is_listed_whole_while_it_grows()
