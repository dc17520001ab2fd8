#!/usr/bin/env python3
"""Real programs that `kill` ends, or has to leave alone, under the built daemon."""
import os
import subprocess

from harness import Client, daemon, wait_until
from programs import day, entry, pretend, printed, spawn


def a_killed_program_has_left_and_its_name_is_free(_):
    mailer = "exec 2> /dev/null; while pretend sleep 1d; do pretend now; done"
    assert spawn("mailer", mailer) == 0 and pretend("step", "2d") == (0, day(3))
    pid = entry("mailer")["pid"]
    done = subprocess.run(["pretend", "kill", "mailer"], capture_output=True)
    assert (done.returncode, done.stdout, done.stderr) == (0, b"", b"")
    assert not os.path.exists(f"/proc/{pid}")
    assert pretend("status") == (0, f"{day(3)}, stopped")
    assert pretend("step", "1d") == (0, day(4)) and pretend("wait", "mailer") == (0, "left")
    assert printed("mailer") == [day(2), day(3)]

    assert spawn("mailer", mailer) == 0 and pretend("step", "1d") == (0, day(5))
    assert printed("mailer") == [day(5)]


def killing_a_busy_program_frees_the_clock(_):
    spawn("stuck", "trap '' TERM; exec sleep 1000")
    spawn("a", "pretend sleep 1d; pretend now")
    assert pretend("step", "2d", "--timeout", "1s") == (3, "")
    assert pretend("kill", "stuck") == (0, "")
    assert pretend("settle") == (0, day(3)) and printed("a") == [day(2)]


def a_parent_wakes_when_its_child_is_killed(_):
    spawn("kid", "exec pretend sleep 10d")
    spawn("parent", "pretend wait kid; pretend now")
    assert pretend("step", "1d") == (0, day(2))
    assert Client().ask("kill kid") == f"ok {day(2)}"
    assert pretend("step", "20d") == (0, day(22))
    assert printed("parent") == ["left", day(2)] and printed("kid") == []


def a_busy_participant_kills_its_child(_):
    spawn("boss", """
        pretend spawn kid pretend sleep 10d
        pretend wait kid 3d || pretend kill kid; pretend wait kid; pretend now""")
    assert pretend("step", "5d") == (0, day(6))
    assert printed("boss") == ["left", day(4)]


def the_children_of_a_killed_program_carry_on(_):
    spawn("parent", """
        pretend spawn kid sh -c "pretend sleep 2d; pretend now"; pretend wait kid 2> /dev/null""")
    assert pretend("step", "1d") == (0, day(2)) and pretend("kill", "parent") == (0, "")
    assert pretend("step", "2d") == (0, day(4)) and printed("parent") == [day(3)]
    assert pretend("wait", "kid") == (0, "exited 0")


def a_name_that_has_gone_can_be_killed_again_and_again(_):
    assert pretend("spawn", "quick", "true") == (0, "") and pretend("settle") == (0, day(1))
    assert pretend("kill", "quick") == pretend("kill", "quick") == (0, "")
    assert pretend("wait", "quick") == (0, "exited 0") and pretend("kill", "nobody") == (1, "")


def only_another_program_that_was_spawned_can_be_killed(_):
    spawn("me", "pretend kill me 2> /dev/null; echo $?")
    assert pretend("wait", "me") == (0, "exited 0") and printed("me") == ["1"]

    assert pretend("announce", "late") == (0, "") and pretend("kill", "late") == (1, "")
    assert entry("late")["state"] == "announced"

    with subprocess.Popen(["pretend", "run", "r", "sleep", "1000"]) as program:
        wait_until(lambda: entry("r"))
        refused = pretend("kill", "r")
        program.terminate()

    assert refused == (1, "") and program.returncode == -15


for case, *arguments in [
    [a_killed_program_has_left_and_its_name_is_free],
    [killing_a_busy_program_frees_the_clock],
    [a_parent_wakes_when_its_child_is_killed],
    [a_busy_participant_kills_its_child],
    [the_children_of_a_killed_program_carry_on],
    [a_name_that_has_gone_can_be_killed_again_and_again],
    [only_another_program_that_was_spawned_can_be_killed],
]:
    print(case.__name__, *arguments, flush=True)
    with daemon("--stopped") as server:
        case(server, *arguments)
