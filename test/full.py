#!/usr/bin/env python3
"""The built daemon in 64 MB, during and after some ways of filling that."""
import subprocess

from crowds import expect_only, fill_inbox, reader, sleepers
from harness import daemon
from programs import day, pretend


def programs_that_have_ended_let_the_clock_go():
    with reader():
        fill_inbox("reader")
        with sleepers(1300, pause=0.003):
            pass

    expect_only()
    assert pretend("step", "2d", "--timeout", "2s") == (0, day(3))


for case in [
    programs_that_have_ended_let_the_clock_go,
]:
    print(case.__name__, flush=True)
    with daemon("--stopped", max_memory="64M", log=subprocess.DEVNULL):
        case()
