#!/usr/bin/env python3
"""The built daemon, during and after some ways of filling its memory."""
import pathlib
import re
import subprocess
import time

from crowds import FULL, FULL_COMPLAINT, announce, ask_all, detached_names, expect_only, fill_inbox
from crowds import long_text, receive, receive_all, report_lost, sleepers
from harness import Client, case, ok_at, run_cases
from programs import busy_program, day, idle_processes, pretend


@case()
def programs_that_have_ended_let_the_clock_go():
    with busy_program("reader"):
        fill_inbox(Client(), "reader")
        with sleepers(1300, pause=0.003) as complaints:
            assert complaints() == {FULL_COMPLAINT}, complaints()

    expect_only()
    assert pretend("step", "2d", "--timeout", "2s") == (0, day(3))


@case()
def a_receive_prints_the_oldest_message_or_leaves_it():
    with busy_program("reader"):
        count = fill_inbox(Client(), "reader")
        with sleepers(800, pause=0.003):
            tries = [receive() for _ in range(5)]

        assert all(code == 0 or (code, output) == (1, "") for code, output in tries)
        time.sleep(2)
        helper = Client()
        helper.tell("as reader")
        texts = [output[2:-1] for code, output in tries if code == 0] + receive_all(helper)
        assert len(texts) == count, f"{count - len(texts)} were lost"
        assert texts == [long_text(number) for number in range(count)]


@case()
def the_join_that_does_not_fit_is_refused(server):
    early = Client("early")
    with detached_names(1_000_000) as (count, reply):
        assert count >= 100_000 and reply == FULL, (count, reply)
        assert early.ask("now") == ok_at(0)

    expect_only("early")

    # In a container, going past the limit even for a moment would end the daemon.
    status = pathlib.Path(f"/proc/{server.process.pid}/status").read_text()
    assert int(re.search(r"VmHWM:\s*(\d+) kB", status)[1]) < 60 << 10
    assert pretend("spawn", "a", "true") == (0, "")


@case()
def messages_that_were_read_give_their_room_back():
    clients = []
    for name in (f"m{number}" for number in range(20)):
        clients.append(Client(name))
        assert set(ask_all(clients[-1], [f"send {name} hi"] * 70_000)) == {ok_at(0)}, name
        assert set(ask_all(clients[-1], ["receive"] * 70_000)) == {f"message {day(1)} {name} hi"}


@case()
def names_that_have_gone_give_their_room_back():
    tester = Client()
    report_lost(tester, announce(tester, 1, prefix="c"))
    assert pretend("announce", "x") == pretend("send", "x", "hi") == (0, "")
    assert pretend("spawn", "a", "true") == (0, "")
    assert len(announce(tester, 1, prefix="d")) >= 100_000


@case(max_memory="16M")
def there_is_a_watcher_for_each_10_kb():
    tester, most = Client(), 16 * 1024 // 10
    with idle_processes(most + 1) as children:
        for number, child in enumerate(children):
            tester.tell(f"announce c{number}")
            if number < most:
                tester.tell(watch := f"watch c{number} {child.pid}")

        assert tester.ask(f"watch c{most} {child.pid}") == FULL
        assert tester.ask(watch) == ok_at(0)  # That one takes no new watcher.
        assert pretend("run", "a", "true") == pretend("spawn", "a", "true") == (1, "")

    expect_only(f"c{most}")
    assert pretend("run", "a", "true") == pretend("spawn", "b", "true") == (0, "")


run_cases(is_clock_stopped=True, max_memory="64M", is_quiet=True)
