#!/usr/bin/env python3
"""What doesn't fit in the built daemon's memory is refused as `full`, and the daemon carries on."""
import pathlib
import re

from filling import FULL, ask_all, detached_names, expect_only, fill_inbox, read_mail
from harness import Client, case, ok_at, run_cases
from programs import idle_processes, pretend


@case()
def a_sender_is_refused_and_nothing_is_lost():
    sender, reader = Client("sender"), Client("reader")
    sent = fill_inbox(sender, "reader")

    # The sender has been refused, and keeps its place.
    assert sent > 100, sent
    assert sender.status()["held_by"] == ["reader", "sender"]

    # All that was accepted is there, and reading it makes room.
    read_mail(reader, "sender", sent)
    sender.tell("send reader last")
    assert reader.ask("receive") == "message 2027-01-01T00:00:00.000Z sender last"


@case([0, 10, 30, 60, 100, 150, 300])
def a_flood_of_short_messages_is_refused_and_the_daemon_carries_on(size):
    sender, reader = Client("sender"), Client("reader")
    replies = [ok_at(0)]
    while replies[-1] == ok_at(0):
        replies = ask_all(sender, [f"send reader {'x' * size}"] * 500)

    assert replies[-1] == FULL, replies[-1]
    assert Client().status()["held_by"] == ["reader", "sender"]
    assert reader.ask("receive") == f"message 2027-01-01T00:00:00.000Z sender {'x' * size}"
    sender.tell("leave")


@case(is_clock_stopped=True)
def the_join_that_does_not_fit_is_refused(server):
    early = Client("early")
    with detached_names(1_000_000) as (count, reply):
        assert count >= 100_000 and reply == FULL, (count, reply)
        assert early.ask("now") == ok_at(0)

    expect_only("early")

    # In a container, going past the limit even for a moment would end the daemon.
    status = pathlib.Path(f"/proc/{server.process.pid}/status").read_text()
    assert int(re.search(r"VmHWM:\s*(\d+) kB", status)[1]) < 60 << 10
    assert pretend("spawn", "a", "true") == (0, "")


@case(is_clock_stopped=True, max_memory="16M")
def there_is_a_watcher_for_each_10_kb():
    tester, most = Client(), 16 * 1024 // 10
    with idle_processes(most + 1) as children:
        for number, child in enumerate(children):
            tester.tell(f"announce c{number}")
            if number < most:
                tester.tell(watch := f"watch c{number} {child.pid}")

        assert tester.ask(f"watch c{most} {child.pid}") == FULL
        assert tester.ask(watch) == ok_at(0)  # That one takes no new watcher.
        assert pretend("run", "a", "true") == pretend("spawn", "a", "true") == (1, "")

    expect_only(f"c{most}")
    assert pretend("run", "a", "true") == pretend("spawn", "b", "true") == (0, "")


run_cases(max_memory="64M", is_quiet=True)
