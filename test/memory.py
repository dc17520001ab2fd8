#!/usr/bin/env python3
"""The built daemon, with too little memory for the messages that it's sent."""
from harness import Client, daemon, ok_at


def text(number):
    return f"{number} ".ljust(60000, "x")


with daemon(max_memory="64M"):
    sender, reader = Client("sender"), Client("reader")
    sent = 0
    while (reply := sender.ask(f"send reader {text(sent)}")) == ok_at(0):
        sent += 1
        assert sent < 2000, "the daemon is far past its limit"

    # The sender is refused, and keeps its place.
    assert reply.startswith("error full ") and sent > 100, (reply, sent)
    assert sender.status()["held_by"] == ["reader", "sender"]

    # All that was accepted is there, and reading it makes room.
    for number in range(sent):
        assert reader.ask("receive") == f"message 2027-01-01T00:00:00.000Z sender {text(number)}"

    sender.tell("send reader last")
    assert reader.ask("receive") == "message 2027-01-01T00:00:00.000Z sender last"
