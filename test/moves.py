#!/usr/bin/env python3
"""Takes cards out of their categories, under a small memory limit."""
from concurrent.futures import ThreadPoolExecutor

from harness import Client, Server


def expect_in_parallel(clients, jobs):
    """Each job is a list of requests. Clients that send at once share their syncs."""

    def run(i):
        clients[i].expect_all([request for job in jobs[i :: len(clients)] for request in job])

    with ThreadPoolExecutor(len(clients)) as pool:
        list(pool.map(run, range(len(clients))))


def move(n, category):
    return [f"MOVE c{n} {category}"]


def remove_and_add(n, category):
    return [f"REMOVE c{n}", f"ADD {category} c{n} Artist {n} | Song {n}"]


def cards_can_move_every_week(how, left_each_week):
    with Server(f"weeks-{how.__name__}-{left_each_week}", STET_MEMORY="64M"):
        director, movers = Client(), [Client() for _ in range(16)]
        director.expect_all(["CATEGORY hits", "ADD hits a1 ABBA | Waterloo"])
        director.stock("w0", 5_000)
        for week in range(1, 61):
            director.expect(f"CATEGORY w{week}", "OK")
            moved = range(week * left_each_week, 5_000)
            expect_in_parallel(movers, [how(n, f"w{week}") for n in moved])
        director.expect("STATION wxyz 60", "OK")
        director.expect("TAKE hits 0", "CARD a1 ABBA | Waterloo")


cards_can_move_every_week(move, 0)
cards_can_move_every_week(move, 1)
cards_can_move_every_week(remove_and_add, 0)
