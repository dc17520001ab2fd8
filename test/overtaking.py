#!/usr/bin/env python3
"""What comes after a wait was killed mustn't overtake that, however late the built daemon runs.

A connection that has already sent something is ahead in the daemon's queue, so it's read first.
"""
from harness import Client, daemon, ok_at, paused, wait_until


def a_message_isnt_given_to_a_receive_that_was_killed(server):
    a, b, helper = Client("a"), Client("b"), Client()
    helper.tell("as a")
    helper.write("receive")
    wait_until(lambda: b.status()["held_by"] == ["b"])
    with paused(server):
        b.write("now")
        helper.close()
        b.write("send a hello")

    assert b.read() == ok_at(0) and b.read() == ok_at(0)
    assert b.status()["participants"][0]["unread"] == 1
    assert a.ask("receive") == "message 2027-01-01T00:00:00.000Z b hello"


def the_clock_waits_for_one_whose_sleep_was_killed(server):
    a, b, helper = Client("a"), Client("b"), Client()
    helper.tell("as a")
    helper.write("sleep 2h")
    wait_until(lambda: b.status()["held_by"] == ["b"])
    with paused(server):
        b.write("now")
        helper.close()
        b.write("sleep 1h")

    wait_until(lambda: "a" in a.status()["held_by"])
    assert a.ask("now") == ok_at(0)


for case in [
    a_message_isnt_given_to_a_receive_that_was_killed,
    the_clock_waits_for_one_whose_sleep_was_killed,
]:
    print(case.__name__, flush=True)
    with daemon() as server:
        case(server)
