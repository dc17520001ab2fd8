#!/usr/bin/env python3
"""The built daemon, with too few file descriptors for its clients."""
import os
import signal
import subprocess
import time

from harness import PROGRAM, Client, case, ok_at, run_cases
from programs import idle_processes

MAX_FILES = 128


@case()
def children_hold_the_clock_until_they_end_though_too_many_to_watch():
    parent, tester = Client("parent"), Client()
    with idle_processes(MAX_FILES + 20) as children:
        for number, child in enumerate(children):
            parent.tell(f"announce child{number}")
            parent.tell(f"watch child{number} {child.pid}")

        parent.write("sleep 1h")
        time.sleep(0.6)
        assert sum(name != "parent" for name in tester.status()["held_by"]) == len(children)

    parent.socket.settimeout(30)
    assert parent.read() == ok_at(1)


@case()
def a_newcomer_is_refused_and_nobody_is_dropped_for_it():
    busy, sleeper, tester = Client("busy"), Client("sleeper"), Client()
    sleeper.write("sleep 1h")
    crowd = [Client() for _ in range(MAX_FILES // 2)]
    assert crowd[-1].read().startswith("error full ")

    # A listener's other policies make room by dropping someone who has been silent for 5 s.
    time.sleep(6)
    newcomer = Client()
    newcomer.socket.settimeout(30)
    assert newcomer.read().startswith("error full ")
    assert crowd[0].ask("now") == ok_at(0) and tester.ask("now") == ok_at(0)
    busy.tell("leave")
    assert sleeper.read() == ok_at(1)


@case()
def a_keeper_waits_a_while_for_a_connection():
    tester = Client()
    for name in ["first", "second"]:
        subprocess.run([PROGRAM, "spawn", name, "sleep", "60"], check=True)

    pids = [each["pid"] for each in tester.status()["participants"]]
    crowd = [Client() for _ in range(MAX_FILES // 2)]
    assert crowd[-1].read().startswith("error full ")
    os.kill(pids[0], signal.SIGKILL)
    assert tester.ask("wait first") == "ended 2027-01-01T00:00:00.000Z unknown"

    os.kill(pids[1], signal.SIGKILL)
    time.sleep(0.5)
    crowd[0].close()
    assert tester.ask("wait second") == "ended 2027-01-01T00:00:00.000Z killed 9"


@case()
def a_kill_that_has_no_descriptor_is_refused_and_does_nothing():
    tester = Client()
    subprocess.run([PROGRAM, "spawn", "kid", "sleep", "60"], check=True)
    before = tester.status()["participants"][0]["pid"]
    with idle_processes(MAX_FILES) as children:
        for number, child in enumerate(children):
            tester.tell(f"announce z{number}")
            tester.tell(f"watch z{number} {child.pid}")

        time.sleep(0.6)
        assert tester.ask("kill kid").startswith("error cannot_signal ")
        assert tester.status()["participants"][0]["pid"] == before

    assert all(tester.ask(f"wait z{number}").endswith(" lost") for number in range(MAX_FILES))
    assert tester.ask("kill kid") == ok_at(0)
    assert tester.ask("wait kid") == "ended 2027-01-01T00:00:00.000Z left"


run_cases(max_files=MAX_FILES)
