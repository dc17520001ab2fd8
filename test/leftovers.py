#!/usr/bin/env python3
"""What's left of a program that has gone, when another has taken its name."""
import os
import subprocess

from harness import Client, case, run_cases, wait_until
from programs import day, pretend, printed, spawn

# The leftover acts only once its successor has started, and that stays busy until it has.
AFTER_SUCCESSOR = "touch started; until [ -e successor ]; do sleep 0.01; done"
STRAY_SLEEP = f"{AFTER_SUCCESSOR}; timeout 5 pretend sleep 1d 2> /dev/null; echo $? > code"
AFTER_LEFTOVER = "touch successor; until [ -s code ]; do sleep 0.01; done"


def wait_for_leftover():
    wait_until(lambda: os.path.exists("started"))


def a_killed_scripts_pipeline():
    spawn("mailer", f"{{ {STRAY_SLEEP}; }} | cat")
    wait_for_leftover()
    assert pretend("kill", "mailer") == (0, "")


def a_spawned_scripts_background_job():
    spawn("mailer", f"{{ {STRAY_SLEEP}; }} &")
    assert pretend("wait", "mailer") == (0, "exited 0")


def a_background_job_under_run():
    subprocess.run(["pretend", "run", "mailer", "sh", "-c", f"{{ {STRAY_SLEEP}; }} &"], check=True)


def expect_the_time_to_stay_still_for_a_successor():
    assert spawn("mailer", f"pretend now; {AFTER_LEFTOVER}; pretend now") == 0
    assert pretend("step", "1d") == (0, day(2))
    assert printed("mailer") == [day(1), day(1)] and open("code").read() == "1\n"


@case([a_killed_scripts_pipeline, a_spawned_scripts_background_job, a_background_job_under_run])
def a_leftover_cannot_sleep_for_its_successor(make_leftover):
    make_leftover()
    expect_the_time_to_stay_still_for_a_successor()


@case()
def nor_can_an_earlier_daemons_script(server):
    spawn("mailer", STRAY_SLEEP)
    wait_for_leftover()
    server.restart()
    expect_the_time_to_stay_still_for_a_successor()


@case()
def the_successor_keeps_its_messages():
    spawn("mailer", f"{{ {AFTER_SUCCESSOR}; pretend receive > /dev/null 2>&1; echo $? > code; }} | cat")
    wait_for_leftover()
    assert pretend("kill", "mailer") == (0, "")
    assert spawn("mailer", f"{AFTER_LEFTOVER}; pretend receive 1d; echo $?") == 0
    assert pretend("send", "mailer", "hello") == (0, "") and pretend("step", "2d") == (0, day(3))
    assert printed("mailer") == ["- hello", "0"]


@case()
def a_name_that_is_given_by_hand_speaks_for_whoever_has_it():
    spawn("a", "exec sleep 60")
    spawn("b", "PRETEND_NAME=a pretend send b hi; pretend receive | cat; echo $PRETEND_NAME")
    assert pretend("wait", "b") == (0, "exited 0") and printed("b") == ["a hi", "b"]
    assert Client().ask("as a") == f"ok {day(1)}" and pretend("kill", "a") == (0, "")


run_cases(is_clock_stopped=True)
