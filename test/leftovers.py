#!/usr/bin/env python3
"""What's left of a program that has gone, when another has taken its name."""
import contextlib
import os
import subprocess

from harness import Client, daemon, wait_until
from programs import day, pretend, printed, spawn

# The leftover acts only once its successor has started, and that stays busy until it has.
AFTER_SUCCESSOR = "touch started; until [ -e successor ]; do sleep 0.01; done"
STRAY_SLEEP = f"{AFTER_SUCCESSOR}; timeout 5 pretend sleep 1d 2> /dev/null; echo $? > code"
AFTER_LEFTOVER = "touch successor; until [ -s code ]; do sleep 0.01; done"


def wait_for_leftover():
    wait_until(lambda: os.path.exists("started"))


def a_killed_scripts_pipeline():
    spawn("mailer", f"{{ {STRAY_SLEEP}; }} | cat")
    wait_for_leftover()
    assert pretend("kill", "mailer") == (0, "")


def a_spawned_scripts_background_job():
    spawn("mailer", f"{{ {STRAY_SLEEP}; }} &")
    assert pretend("wait", "mailer") == (0, "exited 0")


def a_background_job_under_run():
    subprocess.run(["pretend", "run", "mailer", "sh", "-c", f"{{ {STRAY_SLEEP}; }} &"], check=True)


def an_earlier_daemons_script():
    spawn("mailer", STRAY_SLEEP)
    wait_for_leftover()


def the_time_stays_still_for_the_successor():
    assert spawn("mailer", f"pretend now; {AFTER_LEFTOVER}; pretend now") == 0
    assert pretend("step", "1d") == (0, day(2))
    assert printed("mailer") == [day(1), day(1)] and open("code").read() == "1\n"


def the_successor_keeps_its_messages():
    spawn("mailer", f"{{ {AFTER_SUCCESSOR}; pretend receive > /dev/null 2>&1; echo $? > code; }} | cat")
    wait_for_leftover()
    assert pretend("kill", "mailer") == (0, "")
    assert spawn("mailer", f"{AFTER_LEFTOVER}; pretend receive 1d; echo $?") == 0
    assert pretend("send", "mailer", "hello") == (0, "") and pretend("step", "2d") == (0, day(3))
    assert printed("mailer") == ["- hello", "0"]


def a_name_that_is_given_by_hand_speaks_for_whoever_has_it():
    spawn("a", "exec sleep 60")
    spawn("b", "PRETEND_NAME=a pretend send b hi; pretend receive | cat; echo $PRETEND_NAME")
    assert pretend("wait", "b") == (0, "exited 0") and printed("b") == ["a hi", "b"]
    assert Client().ask("as a") == f"ok {day(1)}" and pretend("kill", "a") == (0, "")


@contextlib.contextmanager
def fresh_start(*title):
    print(*title, flush=True)
    for file in ["started", "successor", "code"]:
        with contextlib.suppress(FileNotFoundError):
            os.remove(file)

    with daemon("--stopped"):
        yield


for leftover in [
    a_killed_scripts_pipeline,
    a_spawned_scripts_background_job,
    a_background_job_under_run,
]:
    with fresh_start(leftover.__name__):
        leftover()
        the_time_stays_still_for_the_successor()

with fresh_start(an_earlier_daemons_script.__name__):
    an_earlier_daemons_script()

with daemon("--stopped"):
    the_time_stays_still_for_the_successor()

for case in [
    the_successor_keeps_its_messages,
    a_name_that_is_given_by_hand_speaks_for_whoever_has_it,
]:
    with fresh_start(case.__name__):
        case()
