#!/usr/bin/env python3
"""The built daemon, asked for a status that it may have no room for."""
import json

from harness import Client, daemon, ok_at


def announce(client, width, limit=1_000_000):
    """Announces names of that width, until the limit or a refusal, and returns them."""
    names = []
    while len(names) < limit:
        batch = [f"{number:0{width}}" for number in range(len(names), min(len(names) + 500, limit))]
        client.write("\n".join(f"announce {name}" for name in batch))
        replies = [client.read() for _ in batch]
        assert all(reply == ok_at(0) or reply.startswith("error full ") for reply in replies)
        names += [name for name, reply in zip(batch, replies) if reply == ok_at(0)]
        if replies[-1] != ok_at(0):
            break

    return names


def is_whole(reply, names):
    """Expects the whole status, with these names holding the clock, or else the refusal."""
    if reply.startswith("error full "):
        return False

    assert reply.startswith("status 2027-01-01T00:00:00.000Z "), reply[:80]
    status = json.loads(reply.split(" ", 2)[2])
    assert status["held_by"] == [entry["name"] for entry in status["participants"]] == sorted(names)
    return True


def a_tester_asks_once_long_names_have_filled_the_memory():
    a, tester = Client("a"), Client()
    names = announce(tester, 200)
    is_whole(tester.ask("status"), [*names, "a"])
    assert tester.ask("now") == ok_at(0) and a.ask("now") == ok_at(0)
    tester.tell(f"lost {names[0]}")


def a_participant_asks_among_many_short_names():
    a = Client("a")
    names = announce(Client(), 12, 100_000)
    assert len(names) == 100_000
    is_whole(a.ask("status"), [*names, "a"])
    a.tell("send a hi")
    assert a.ask("receive") == "message 2027-01-01T00:00:00.000Z a hi"


for case in [
    a_tester_asks_once_long_names_have_filled_the_memory,
    a_participant_asks_among_many_short_names,
]:
    print(case.__name__, flush=True)
    with daemon(max_memory="64M"):
        case()
