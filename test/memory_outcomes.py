#!/usr/bin/env python3
"""The built daemon, with more outcomes and failures than it has memory for."""
import itertools
import json
import subprocess

from filling import FULL, ask_all, spawn_and_fail
from harness import Client, case, ok_at, run_cases

START = "2027-01-01T00:00:00.000Z"
NUMBERS = itertools.count()


def new_names(count, width):
    return [f"{next(NUMBERS):0{width}}" for _ in range(count)]


@case()
def old_outcomes_make_way_for_the_latest():
    tester, names = Client(), new_names(150_000, 200)
    requests = [line for name in names for line in [f"join {name}", "leave"]]
    assert set(ask_all(tester, requests)) == {ok_at(0)}
    waits = [f"wait {name}" for name in names[-10_000:]]
    assert set(ask_all(tester, waits)) == {f"ended {START} left"}
    Client().tell("announce child")


@case()
def children_that_fill_the_memory_are_all_lost_at_once():
    tester, names = Client(), new_names(100_000, 200)
    assert ask_all(tester, [f"announce {name}" for name in names])[-1] == FULL
    first = Client()
    first.write(f"wait {names[0]}")
    with subprocess.Popen(["cat"], stdin=subprocess.PIPE) as launcher:
        ask_all(tester, [f"watch {name} {launcher.pid}" for name in names])

    assert first.read() == f"ended {START} lost" and tester.ask("settle") == ok_at(0)


@case([8, 200])
def failures_fill_the_memory_and_none_is_forgotten(width):
    tester, failed = Client(), []
    while names := spawn_and_fail(tester, new_names(500 + len(failed) // 16, width), "killed 11"):
        failed += names
        reply = tester.ask("status")
        if reply != FULL or len(failed) < 10_000:
            status = json.loads(reply.split(" ", 2)[2])
            assert [each["name"] for each in status["failures"]] == failed

    assert len(failed) > 20_000 and tester.ask("settle") == f"failed {START} {len(failed)}"
    assert set(ask_all(tester, [f"wait {name}" for name in failed])) == {f"ended {START} killed 11"}
    assert tester.ask("settle") == ok_at(0)
    tester.tell("announce child")


run_cases(max_memory="32M", is_quiet=True)
