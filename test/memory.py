#!/usr/bin/env python3
"""The built daemon, with too little memory for the messages that it's sent."""
import time

from harness import Client, daemon, ok_at


def text(number):
    return f"{number} ".ljust(60000, "x")


def a_sender_is_refused_and_nothing_is_lost():
    sender, reader = Client("sender"), Client("reader")
    sent = 0
    while (reply := sender.ask(f"send reader {text(sent)}")) == ok_at(0):
        sent += 1
        assert sent < 2000, "the daemon is far past its limit"

    # The sender is refused, and keeps its place.
    assert reply.startswith("error full ") and sent > 100, (reply, sent)
    assert sender.status()["held_by"] == ["reader", "sender"]

    # All that was accepted is there, and reading it makes room.
    for number in range(sent):
        assert reader.ask("receive") == f"message 2027-01-01T00:00:00.000Z sender {text(number)}"

    sender.tell("send reader last")
    assert reader.ask("receive") == "message 2027-01-01T00:00:00.000Z sender last"


def a_flood_of_short_messages_is_refused_and_the_daemon_carries_on(size):
    sender, reader = Client("sender"), Client("reader")
    replies = [ok_at(0)]
    while replies[-1] == ok_at(0):
        sender.write("\n".join([f"send reader {'x' * size}"] * 500))
        replies = [sender.read() for _ in range(500)]

    assert replies[-1].startswith("error full "), replies[-1]
    assert Client().status()["held_by"] == ["reader", "sender"]
    assert reader.ask("receive") == f"message 2027-01-01T00:00:00.000Z sender {'x' * size}"
    sender.tell("leave")


def those_whose_connections_are_closed_for_room_go_on_holding_the_clock():
    sender, reader = Client("sender"), Client("reader")
    crowd = {f"p{number:03}": Client(f"p{number:03}") for number in range(200)}
    while sender.ask(f"send reader {text(0)}") == ok_at(0):
        pass

    # Each is partway through a long request, and there's no room for them all.
    for client in crowd.values():
        client.socket.sendall(f"send reader {text(0)}".encode())

    def is_answered(client):
        try:
            return client.ask("") != "" and client.ask("now") == ok_at(0)
        except ConnectionError:
            return False

    time.sleep(1)
    cut_off = [name for name, client in crowd.items() if not is_answered(client)]
    assert cut_off, "memory never ran short"
    assert Client().status()["held_by"] == [*crowd, "reader", "sender"]

    # One that was cut off can come back.
    again = Client()
    again.tell(f"as {cut_off[0]}")
    again.tell("leave")


for case, *arguments in [
    [a_sender_is_refused_and_nothing_is_lost],
    *[
        [a_flood_of_short_messages_is_refused_and_the_daemon_carries_on, size]
        for size in [0, 10, 30, 60, 100, 150, 300]
    ],
    [those_whose_connections_are_closed_for_room_go_on_holding_the_clock],
]:
    print(case.__name__, *arguments, flush=True)
    with daemon(max_memory="64M"):
        case(*arguments)
