#!/usr/bin/env python3
"""The built daemon, asked for a status that it may have no room for."""
import json
import time

from filling import FULL, announce, fill_inbox, read_mail, send_mail
from harness import Client, case, ok_at, run_cases


def next_number(names):
    """At the limit, a name may be accepted after others were refused, so there can be gaps."""
    return int(names[-1]) + 1 if names else 0


def is_whole(reply, names):
    """Expects the whole status, with these names holding the clock, or else the refusal."""
    if reply == FULL:
        return False

    assert reply.startswith("status 2027-01-01T00:00:00.000Z "), reply[:80]
    status = json.loads(reply.split(" ", 2)[2])
    assert status["held_by"] == [entry["name"] for entry in status["participants"]] == sorted(names)
    return True


@case()
def a_tester_asks_once_long_names_have_filled_the_memory():
    a, tester = Client("a"), Client()
    names = announce(tester, 200)
    is_whole(tester.ask("status"), [*names, "a"])
    assert tester.ask("now") == ok_at(0) and a.ask("now") == ok_at(0)
    tester.tell(f"lost {names[0]}")


@case()
def a_participant_asks_among_many_short_names():
    a = Client("a")
    names = announce(Client(), 12, 100_000)
    assert len(names) == 100_000
    is_whole(a.ask("status"), [*names, "a"])
    a.tell("send a hi")
    assert a.ask("receive") == "message 2027-01-01T00:00:00.000Z a hi"


@case([6, 33, 200], [0, 200], [0, 500])
def one_asks_at_every_size_until_the_memory_is_full(width, parent_width, mail_count):
    parent_name = "p" * parent_width
    a, parent = Client("a"), Client(parent_name) if parent_width else Client()
    members = ["a", parent_name] if parent_width else ["a"]
    assert send_mail(parent, "a", mail_count) == mail_count
    names = []
    while more := announce(parent, width, 500 + len(names) // 4, first=next_number(names)):
        names += more
        assert is_whole(a.ask("status"), names + members) or len(names) > 2000
        assert parent.ask("now") == ok_at(0)

    read_mail(a, parent_name or "-", mail_count)


@case([1000, 10_000])
def many_ask_and_are_slow_to_read_while_mail_fills_the_memory(count):
    tester = Client()
    crowd = {f"p{number:03}": Client(f"p{number:03}") for number in range(100)}
    names = [*announce(tester, 200, count), *crowd]
    for client in crowd.values():
        client.write("status")

    time.sleep(1)
    sent = fill_inbox(tester, "p000")
    time.sleep(2.5)  # A listener may give up on a slow reader after 2 s, when memory is short.
    assert sum(is_whole(client.read(), names) for client in crowd.values()) > 0

    # Each still speaks for its participant, and there's room for a status again.
    read_mail(crowd["p000"], "-", sent)
    for name, client in crowd.items():
        client.tell(f"send {name} hi")
        assert client.ask("receive") == f"message 2027-01-01T00:00:00.000Z {name} hi"

    assert is_whole(tester.ask("status"), names)


@case()
def some_ask_while_others_are_partway_through_long_requests():
    testers = [Client() for _ in range(10)]
    names = announce(testers[0], 12, 30_000)
    crowd = {f"p{number:03}": Client(f"p{number:03}") for number in range(200)}
    for client in crowd.values():
        client.socket.sendall(b"now".ljust(60000))

    time.sleep(0.5)
    for tester in testers:
        tester.write("status")

    time.sleep(2.5)
    assert all(client.ask("") == ok_at(0) for client in crowd.values())
    assert sum(is_whole(tester.read(), [*names, *crowd]) for tester in testers) > 0


@case()
def many_ask_for_a_small_status_again_and_again_without_reading():
    a = Client("a")
    names = [*announce(a, 12, 200), "a"]
    crowd = [Client() for _ in range(400)]
    crowd[-1].tell("now")  # They're all let in while there's room.
    fill_inbox(a, "a")
    for client in crowd:
        client.write("status\n" * 20 + "now")

    time.sleep(1)
    for client in crowd:
        for _ in range(20):
            is_whole(client.read(), names)
        assert client.read() == ok_at(0)


@case([12], [2000, 65_000])
@case([200], [20_000])
def a_status_is_given_when_there_is_room_and_gives_it_back(width, count):
    a = Client("a")
    names = [*announce(Client(), width, count), "a"]
    room = fill_inbox(a, "a")
    assert is_whole(a.ask("status"), names) or count > 2000
    read_mail(a, "a", room)
    for _ in range(5):
        assert is_whole(a.ask("status"), names)

    assert fill_inbox(a, "a") >= room * 0.95


run_cases(max_memory="64M")
