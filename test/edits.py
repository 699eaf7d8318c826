#!/usr/bin/env python3
"""Edits cards in a full category, and ones that many stations have played when memory is small."""
from harness import Client, Server


def play_everywhere(client, cards, stations):
    client.stock("h", cards)
    for i in range(stations):
        client.expect(f"STATION s{i} 0", "OK")
        client.expect_all(["TAKE h 0"] * cards, "CARD .+")


def expect_work_goes_on(client, first_card):
    client.expect("STATION s0 0", "OK")
    client.expect("TAKE h 0", f"CARD {first_card}")
    client.expect("ADD h new Cher | Believe", "OK")


def a_card_is_edited_in_a_full_category():
    with Server("edited"):
        director = Client()
        director.expect("CATEGORY big", "OK")
        cards = [f"c{i} Artist {i} | Song" for i in range(1, 10_001)]
        director.expect_all([f"ADD big {card}" for card in cards])
        director.expect("EDIT c5000 Cher | Believe", "OK")
        cards[4_999] = "c5000 Cher | Believe"
        assert director.listing("LIST big") == cards


def played_cards_can_be_corrected(cards, stations):
    with Server(f"played-{cards}-{stations}", STET_MEMORY="32M"):
        client = Client()
        play_everywhere(client, cards, stations)
        for n in range(100):
            client.expect(f"EDIT c{n} Fixed {n} | Song {n}", "OK")
        expect_work_goes_on(client, "c0 Fixed 0 | Song 0")


def the_longest_keys_on_every_station_stop_no_take():
    label = "00" + "\ufdfa" * 66
    with Server("longest", STET_MEMORY="32M"):
        client = Client()
        play_everywhere(client, cards=64, stations=1_000)
        reply = client.ask(f"EDIT c0 {label} | {label}")
        cards = {"OK": f"c0 {label} | {label}", "ERR unavailable": "c0 Artist 0 | Song 0"}
        expect_work_goes_on(client, cards[reply])


def edits_are_refused_before_they_can_stop_a_take(editor_count, stations, label_width, takes=1):
    """Each label has `label_width` of U+FDFA, the character with the longest key."""
    with Server(f"filled-{editor_count}-{stations}", STET_MEMORY="32M") as server:
        client = Client()
        play_everywhere(client, cards=1, stations=stations)
        editors = [Client() for _ in range(editor_count)]
        confirmed = ["c0 Artist 0 | Song 0"]
        for first in range(0, 100_000, editor_count):
            labels = [f"{first + i}" + "\ufdfa" * label_width for i in range(editor_count)]
            cards = [f"c0 {label} | {label}" for label in labels]
            for editor, card in zip(editors, cards):
                editor.send(f"EDIT {card}")
            replies = [editor.receive() for editor in editors]
            confirmed = [card for card, reply in zip(cards, replies) if reply == "OK"] or confirmed
            if "OK" not in replies:
                break
        assert set(replies) == {"ERR unavailable"}

        [card] = client.listing("LIST h")
        assert card in confirmed
        expect_work_goes_on(client, card)
        client.expect_all(["TAKE h 0"] * takes, "CARD .+")
        server.stop()


def an_edit_follows_every_station_or_is_refused_for_memory():
    # Each of these edits gives 1,000 stations a play with the longest keys, so they don't all fit.
    labels = ["\ufdfa" * 65 + f"{i:04}" for i in range(2_000)]
    with Server("followed", STET_MEMORY="64M") as server:
        director = Client()
        director.expect("CATEGORY hits", "OK")
        director.expect("ADD hits b1 Blondei | Call Me", "OK")
        for i in range(1_000):
            director.expect(f"STATION s{i} 60", "OK")
            director.expect("TAKE hits", "CARD b1 Blondei | Call Me")

        editors = [Client() for _ in range(50)]
        replies = {}
        for first in range(0, len(labels), len(editors)):
            for label, editor in zip(labels[first:], editors):
                editor.send(f"EDIT b1 {label} | {label}")
            replies |= {label: editor.receive() for label, editor in zip(labels[first:], editors)}
        assert set(replies.values()) == {"OK", "ERR unavailable"}
        server.stop()

    with Server("followed"):
        client = Client()
        confirmed = [[f"b1 {label} | {label}"] for label in labels if replies[label] == "OK"]
        assert client.listing("LIST hits") in confirmed
        for i in range(1_000):
            client.expect(f"STATION s{i} 60", "OK")
            client.expect("TAKE hits 0", "TIMEOUT")


a_card_is_edited_in_a_full_category()

# When each station had its own map of plays, one edit could double them all and stop every take.
# That was the 49th edit in the first of these, and the very first edit in the other two.
played_cards_can_be_corrected(cards=2_000, stations=40)
played_cards_can_be_corrected(cards=2_048, stations=40)
played_cards_can_be_corrected(cards=128, stations=700)

the_longest_keys_on_every_station_stop_no_take()

# Each edit is as large as can be, and there are then enough takes to set off a snapshot.
edits_are_refused_before_they_can_stop_a_take(
    editor_count=1, stations=1_000, label_width=65, takes=40_000
)
# Many edits are under way at once, and it's their plays that fill memory.
edits_are_refused_before_they_can_stop_a_take(editor_count=40, stations=1_000, label_width=0)
# Many edits are under way at once, and it's their keys that fill memory.
edits_are_refused_before_they_can_stop_a_take(editor_count=40, stations=1, label_width=20)

an_edit_follows_every_station_or_is_refused_for_memory()
