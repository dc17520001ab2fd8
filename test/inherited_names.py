#!/usr/bin/env python3
"""A command that inherited its name from a program that has gone acts as if nobody had that name.

A leftover is what that program left running, and a successor is the next to take its name.
"""
import contextlib
import os
import pathlib
import signal
import subprocess

from harness import Client, case, run_cases, wait_until
from programs import day, entry, kill, pretend, printed, spawn

# The leftover acts only once its successor has started, and that stays busy until it has.
AFTER_SUCCESSOR = "touch started; until [ -e successor ]; do sleep 0.01; done"
STRAY_SLEEP = f"{AFTER_SUCCESSOR}; timeout 5 pretend sleep 1d 2> /dev/null; echo $? > code"
AFTER_LEFTOVER = "touch successor; until [ -s code ]; do sleep 0.01; done"


def wait_for_leftover():
    wait_until(lambda: os.path.exists("started"))


def a_killed_scripts_pipeline():
    spawn("mailer", f"{{ {STRAY_SLEEP}; }} | cat")
    wait_for_leftover()
    assert pretend("kill", "mailer") == (0, "")


def a_spawned_scripts_background_job():
    spawn("mailer", f"{{ {STRAY_SLEEP}; }} &")
    assert pretend("wait", "mailer") == (0, "exited 0")


def a_background_job_under_run():
    subprocess.run(["pretend", "run", "mailer", "sh", "-c", f"{{ {STRAY_SLEEP}; }} &"], check=True)


def expect_the_time_to_stay_still_for_a_successor():
    assert spawn("mailer", f"pretend now; {AFTER_LEFTOVER}; pretend now") == 0
    assert pretend("step", "1d") == (0, day(2))
    assert printed("mailer") == [day(1), day(1)] and open("code").read() == "1\n"


@case([a_killed_scripts_pipeline, a_spawned_scripts_background_job, a_background_job_under_run])
def a_leftover_cannot_sleep_for_its_successor(make_leftover):
    make_leftover()
    expect_the_time_to_stay_still_for_a_successor()


@case()
def nor_can_an_earlier_daemons_script(server):
    spawn("mailer", STRAY_SLEEP)
    wait_for_leftover()
    server.restart()
    expect_the_time_to_stay_still_for_a_successor()


@case()
def the_successor_keeps_its_messages():
    spawn("mailer", f"{{ {AFTER_SUCCESSOR}; pretend receive > /dev/null 2>&1; echo $? > code; }} | cat")
    wait_for_leftover()
    assert pretend("kill", "mailer") == (0, "")
    assert spawn("mailer", f"{AFTER_LEFTOVER}; pretend receive 1d; echo $?") == 0
    assert pretend("send", "mailer", "hello") == (0, "") and pretend("step", "2d") == (0, day(3))
    assert printed("mailer") == ["- hello", "0"]


@case()
def a_name_that_is_given_by_hand_speaks_for_whoever_has_it():
    spawn("a", "exec sleep 60")
    spawn("b", "PRETEND_NAME=a pretend send b hi; pretend receive | cat; echo $PRETEND_NAME")
    assert pretend("wait", "b") == (0, "exited 0") and printed("b") == ["a hi", "b"]
    assert Client().ask("as a") == f"ok {day(1)}" and pretend("kill", "a") == (0, "")


BEGINNINGS = ["run", "spawn"]
SUCCESSORS = ["run", "spawn", "join", "announce"]
COMMANDS = [
    "sleep 0s", "sleep 1d", "receive", "receive 0s", "send a hi", "send other hi", "wait other 0s",
    "announce child", "spawn child true", "kill other", "leave", "step 1d", "settle", "now",
]

OBEY = 'while true; do if [ -e order ]; then mv order taken; . ./taken; fi; sleep 0.01; done'


def order(script):
    """Has the program that's running OBEY begin that script."""
    pathlib.Path("draft").write_text(script)
    os.rename("draft", "order")
    wait_until(lambda: not os.path.exists("order"))


def start(how, script, cleanups):
    process = subprocess.Popen(["pretend", how, "a", "sh", "-c", script])
    cleanups.enter_context(process)
    cleanups.callback(process.kill)
    wait_until(lambda: entry("a"))
    cleanups.callback(end, os.pidfd_open(entry("a")["pid"]))


def end(process):
    with contextlib.suppress(ProcessLookupError):
        signal.pidfd_send_signal(process, signal.SIGKILL)
    os.close(process)


def inherited_variables():
    order("env -0 > saving; mv saving variables")
    wait_until(lambda: os.path.exists("variables"))
    lines = pathlib.Path("variables").read_text().split("\0")
    os.remove("variables")
    return dict(line.split("=", 1) for line in lines if line)


def go(how):
    if how == "exit":
        order("exit")
    elif how == "crash":
        kill(entry("a")["pid"])
    elif how == "kill":
        assert pretend("kill", "a") == (0, "")
    elif how == "leave":
        order("pretend leave")

    assert Client().ask("wait a").startswith("ended ")


def succeed(how, cleanups):
    if how in ["run", "spawn"]:
        start(how, "exec sleep 60", cleanups)
    elif how == "exec":  # The successor has the very same process.
        order("exec pretend run a sleep 60")
        wait_until(lambda: entry("a"))
    else:
        client = Client()
        cleanups.callback(client.close)
        client.tell(f"{how} a")

    assert pretend("send", "a", "hello") == (0, "")


def try_everything(variables):
    """Returns what each command does, and expects it to change nothing."""

    def status():
        found = Client().status()
        for participant in found["participants"]:
            participant.pop("held_ms", None)
        return found

    before, results = status(), {}
    for command in COMMANDS:
        words = ["pretend", *command.split()]
        done = subprocess.run(words, env=variables, capture_output=True, text=True, timeout=20)
        results[command] = (done.returncode, done.stdout, done.stderr)
        assert status() == before, f"`{command}` changed something"

    return results


@case(BEGINNINGS, ["exit", "crash", "leave", "restart"], SUCCESSORS)
@case(["spawn"], ["kill"], SUCCESSORS)
@case(BEGINNINGS, ["leave", "restart"], ["exec"])  # These leave the program running.
def every_command_acts_as_if_nobody_had_the_name(beginning, ending, successor, server):
    """Starts the program in one way, has it go in one way, and gives its name to one successor."""
    with contextlib.ExitStack() as cleanups:
        start(beginning, OBEY, cleanups)
        variables = inherited_variables()
        assert variables["PRETEND_NAME"] == "a"
        assert subprocess.run(["pretend", "send", "a", "mine"], env=variables).returncode == 0
        if ending == "restart":
            server.restart()
        else:
            go(ending)

        assert subprocess.run(["pretend", "spawn", "other", "sleep", "60"]).returncode == 0
        cleanups.callback(end, os.pidfd_open(entry("other")["pid"]))
        alone = try_everything(variables)
        assert alone == dict.fromkeys(COMMANDS, (1, "", "pretend: nobody has that name\n")) | {
            "now": (0, f"{day(1)}\n", "")
        }

        succeed(successor, cleanups)
        assert try_everything(variables) == alone


run_cases(is_clock_stopped=True)
