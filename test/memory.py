#!/usr/bin/env python3
"""The built daemon, with too little memory for the messages that it's sent."""
import time

from crowds import FULL, ask_all, fill_inbox, long_text, read_mail
from harness import Client, case, ok_at, run_cases


@case()
def a_sender_is_refused_and_nothing_is_lost():
    sender, reader = Client("sender"), Client("reader")
    sent = fill_inbox(sender, "reader")

    # The sender has been refused, and keeps its place.
    assert sent > 100, sent
    assert sender.status()["held_by"] == ["reader", "sender"]

    # All that was accepted is there, and reading it makes room.
    read_mail(reader, "sender", sent)
    sender.tell("send reader last")
    assert reader.ask("receive") == "message 2027-01-01T00:00:00.000Z sender last"


@case([0, 10, 30, 60, 100, 150, 300])
def a_flood_of_short_messages_is_refused_and_the_daemon_carries_on(size):
    sender, reader = Client("sender"), Client("reader")
    replies = [ok_at(0)]
    while replies[-1] == ok_at(0):
        replies = ask_all(sender, [f"send reader {'x' * size}"] * 500)

    assert replies[-1] == FULL, replies[-1]
    assert Client().status()["held_by"] == ["reader", "sender"]
    assert reader.ask("receive") == f"message 2027-01-01T00:00:00.000Z sender {'x' * size}"
    sender.tell("leave")


@case()
def those_whose_connections_are_closed_for_room_go_on_holding_the_clock():
    sender, reader = Client("sender"), Client("reader")
    crowd = {f"p{number:03}": Client(f"p{number:03}") for number in range(200)}
    fill_inbox(sender, "reader")

    # Each is partway through a long request, and there's no room for them all.
    for client in crowd.values():
        client.socket.sendall(f"send reader {long_text(0)}".encode())

    def is_answered(client):
        try:
            return client.ask("") != "" and client.ask("now") == ok_at(0)
        except ConnectionError:
            return False

    time.sleep(1)
    cut_off = [name for name, client in crowd.items() if not is_answered(client)]
    assert cut_off, "memory never ran short"
    assert Client().status()["held_by"] == [*crowd, "reader", "sender"]

    # One that was cut off can come back.
    again = Client()
    again.tell(f"as {cut_off[0]}")
    again.tell("leave")


run_cases(max_memory="64M")
