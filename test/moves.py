#!/usr/bin/env python3
"""Takes cards out of their categories, under a small memory limit."""
import random
import time
from concurrent.futures import ThreadPoolExecutor

from harness import Client, Server


def expect_in_parallel(clients, jobs):
    """Each job is a list of requests. Clients that send at once share their syncs."""

    def run(i):
        clients[i].expect_all([request for job in jobs[i :: len(clients)] for request in job])

    with ThreadPoolExecutor(len(clients)) as pool:
        list(pool.map(run, range(len(clients))))


def move(n, category):
    return [f"MOVE c{n} {category}"]


def remove_and_add(n, category):
    return [f"REMOVE c{n}", f"ADD {category} c{n} Artist {n} | Song {n}"]


def cards_can_move_every_week(how, left_each_week):
    with Server(f"weeks-{how.__name__}-{left_each_week}", STET_MEMORY="64M"):
        director, movers = Client(), [Client() for _ in range(16)]
        director.expect_all(["CATEGORY hits", "ADD hits a1 ABBA | Waterloo"])
        director.stock("w0", 5_000)
        for week in range(1, 61):
            director.expect(f"CATEGORY w{week}", "OK")
            moved = range(week * left_each_week, 5_000)
            expect_in_parallel(movers, [how(n, f"w{week}") for n in moved])
        director.expect("STATION wxyz 60", "OK")
        director.expect("TAKE hits 0", "CARD a1 ABBA | Waterloo")


def room_left(client):
    """Counts the largest cards that can still be added."""
    label = "\ufdfa" * 66
    client.expect("CATEGORY filler", "OK")
    count = 0
    while True:
        before = count
        while client.ask(f"ADD filler f{count} {label} | {label}") == "OK":
            count += 1
        if count == before:
            return count
        time.sleep(1)  # A snapshot that's being written holds some memory.


def cards_that_have_left_leave_their_room(seed):
    """Whatever cards came and went, there's about as much room as on a new server."""
    draw = random.Random(seed)
    with Server(f"new-{seed}", STET_MEMORY="32M"):
        room_when_new = room_left(Client())

    with Server(f"history-{seed}", STET_MEMORY="32M"):
        director, movers = Client(), [Client() for _ in range(16)]
        cards = range(draw.randint(35_000, 40_000))
        for stage in range(4):
            categories = [f"k{stage}-{i}" for i in range(draw.randint(5, 200))]
            director.expect_all([f"CATEGORY {category}" for category in categories])
            if stage == 0:
                jobs = [[f"ADD {draw.choice(categories)} c{n} A | S"] for n in cards]
            else:
                cards = draw.sample(cards, len(cards) - draw.randint(0, 10))
                ways = [move, remove_and_add]
                jobs = [draw.choice(ways)(n, draw.choice(categories)) for n in cards]
            expect_in_parallel(movers, jobs)
        expect_in_parallel(movers, [[f"REMOVE c{n}"] for n in cards])

        # The allocator keeps up to 3 MB in pages that are partly used, however long the history.
        room = room_left(director)
        assert room >= 0.85 * room_when_new, f"{room} cards fit, and {room_when_new} did when new"


cards_can_move_every_week(move, left_each_week=0)
cards_can_move_every_week(move, left_each_week=1)
cards_can_move_every_week(remove_and_add, left_each_week=0)
cards_that_have_left_leave_their_room(seed=1)
cards_that_have_left_leave_their_room(seed=2)
