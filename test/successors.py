#!/usr/bin/env python3
"""Every command, with the variables of a program that has gone, acts as if nobody had its name.

Each case starts the program in one way, has it go in one way, and gives its name to one successor.
"""
import contextlib
import os
import pathlib
import signal
import subprocess

from harness import Client, case, run_cases, wait_until
from programs import day, entry, kill, pretend

BEGINNINGS = ["run", "spawn"]
SUCCESSORS = ["run", "spawn", "join", "announce"]
COMMANDS = [
    "sleep 0s", "sleep 1d", "receive", "receive 0s", "send a hi", "send other hi", "wait other 0s",
    "announce child", "spawn child true", "kill other", "leave", "step 1d", "settle", "now",
]

OBEY = 'while true; do if [ -e order ]; then mv order taken; . ./taken; fi; sleep 0.01; done'


def order(script):
    """Has the program that's running OBEY begin that script."""
    pathlib.Path("draft").write_text(script)
    os.rename("draft", "order")
    wait_until(lambda: not os.path.exists("order"))


def start(how, script, cleanups):
    process = subprocess.Popen(["pretend", how, "a", "sh", "-c", script])
    cleanups.enter_context(process)
    cleanups.callback(process.kill)
    wait_until(lambda: entry("a"))
    cleanups.callback(end, os.pidfd_open(entry("a")["pid"]))


def end(process):
    with contextlib.suppress(ProcessLookupError):
        signal.pidfd_send_signal(process, signal.SIGKILL)
    os.close(process)


def inherited_variables():
    order("env -0 > saving; mv saving variables")
    wait_until(lambda: os.path.exists("variables"))
    lines = pathlib.Path("variables").read_text().split("\0")
    os.remove("variables")
    return dict(line.split("=", 1) for line in lines if line)


def go(how):
    if how == "exit":
        order("exit")
    elif how == "crash":
        kill(entry("a")["pid"])
    elif how == "kill":
        assert pretend("kill", "a") == (0, "")
    elif how == "leave":
        order("pretend leave")

    assert Client().ask("wait a").startswith("ended ")


def succeed(how, cleanups):
    if how in ["run", "spawn"]:
        start(how, "exec sleep 60", cleanups)
    elif how == "exec":  # The successor has the very same process.
        order("exec pretend run a sleep 60")
        wait_until(lambda: entry("a"))
    else:
        client = Client()
        cleanups.callback(client.close)
        client.tell(f"{how} a")

    assert pretend("send", "a", "hello") == (0, "")


def try_everything(variables):
    """Returns what each command does, and expects it to change nothing."""

    def status():
        found = Client().status()
        for participant in found["participants"]:
            participant.pop("held_ms", None)
        return found

    before, results = status(), {}
    for command in COMMANDS:
        words = ["pretend", *command.split()]
        done = subprocess.run(words, env=variables, capture_output=True, text=True, timeout=20)
        results[command] = (done.returncode, done.stdout, done.stderr)
        assert status() == before, f"`{command}` changed something"

    return results


@case(BEGINNINGS, ["exit", "crash", "leave", "restart"], SUCCESSORS)
@case(["spawn"], ["kill"], SUCCESSORS)
@case(BEGINNINGS, ["leave", "restart"], ["exec"])  # These leave the program running.
def every_command_acts_as_if_nobody_had_the_name(beginning, ending, successor, server):
    with contextlib.ExitStack() as cleanups:
        start(beginning, OBEY, cleanups)
        variables = inherited_variables()
        assert variables["PRETEND_NAME"] == "a"
        assert subprocess.run(["pretend", "send", "a", "mine"], env=variables).returncode == 0
        if ending == "restart":
            server.restart()
        else:
            go(ending)

        assert subprocess.run(["pretend", "spawn", "other", "sleep", "60"]).returncode == 0
        cleanups.callback(end, os.pidfd_open(entry("other")["pid"]))
        alone = try_everything(variables)
        assert alone == dict.fromkeys(COMMANDS, (1, "", "pretend: nobody has that name\n")) | {
            "now": (0, f"{day(1)}\n", "")
        }

        succeed(successor, cleanups)
        assert try_everything(variables) == alone


run_cases(is_clock_stopped=True)
