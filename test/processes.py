#!/usr/bin/env python3
"""The built daemon notices when real processes fork, die and hang up."""
import os
import signal
import subprocess
import time

from harness import Client, case, ok_at, run_cases, wait_until
from programs import fork


@case()
def a_child_that_dies_before_it_joins_is_lost():
    parent, tester = Client("parent"), Client()
    parent.tell("announce child")
    child = fork(lambda: time.sleep(120))
    try:
        parent.tell(f"watch child {child}")
        parent.write("sleep 1h")
        wait_until(lambda: tester.status()["held_by"] == ["child"])
        time.sleep(0.2)
        assert tester.status()["participants"][0]["pid"] == child
        assert tester.ask("now") == ok_at(0)
    finally:
        os.kill(child, signal.SIGKILL)

    # Nobody has reaped it, as its parent is asleep.
    assert parent.read() == ok_at(1)
    os.waitpid(child, 0)


@case()
def a_child_that_died_before_the_watch_is_lost():
    parent = Client("parent")
    for hour, reap in [(1, 0), (2, os.WNOWAIT)]:
        parent.tell("announce child")
        child = fork(lambda: None)
        os.waitid(os.P_PID, child, os.WEXITED | reap)
        parent.tell(f"watch child {child}")
        assert parent.ask("sleep 1h") == ok_at(hour)


@case()
def a_watch_ends_when_the_child_joins():
    tester = Client()
    tester.tell("announce child")
    with subprocess.Popen(["cat"], stdin=subprocess.PIPE) as launcher:
        tester.tell(f"watch child {launcher.pid}")
        child = Client("child")
        tester.tell(f"watch child {launcher.pid}")

    time.sleep(0.2)
    assert child.ask("sleep 1h") == ok_at(1)


@case()
def a_parent_leaves_at_its_exit_though_its_child_has_its_socket():
    def child():
        me = Client("child")
        me.tell("sleep 1h")
        me.tell("send tester awake")

    def parent():
        me = Client("parent")
        me.tell("announce child")
        fork(child)

    tester = Client("tester")
    tester.tell("announce parent")
    fork(parent)
    assert tester.ask("receive") == "message 2027-01-01T01:00:00.000Z child awake"


@case()
def a_name_is_free_as_soon_as_its_connection_is_closed():
    for _ in range(3000):
        Client("again").close()


@case()
def a_participant_that_hangs_up_with_replies_unread_leaves():
    sleeper = Client("sleeper")
    for hour, count in enumerate([1, 5000], start=1):
        deaf = Client("deaf")
        deaf.write("\n".join(["status"] * count))
        sleeper.write("sleep 1h")
        time.sleep(0.2)
        deaf.close()
        assert sleeper.read() == ok_at(hour)


run_cases()
