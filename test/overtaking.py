#!/usr/bin/env python3
"""However late the built daemon runs, nothing overtakes the end of a wait that came before it.

Each case pauses the daemon, kills a's wait in one way, and then has b act in one way.
"""
import contextlib
import itertools
import subprocess

from harness import PROGRAM, Client, daemon, ok_at, paused, wait_until


class Participant:
    """Has a process of its own or else a connection that owns it, and a helper to speak for it."""

    def __init__(self, name, has_process, cleanups):
        if has_process:
            command = [PROGRAM, "run", name, "sh", "-c", "echo; exec cat"]
            self.process = subprocess.Popen(command, stdin=subprocess.PIPE, stdout=subprocess.PIPE)
            cleanups.enter_context(self.process).stdout.readline()
        else:
            self.owner = Client(name)
        self.helper = Client()
        self.helper.tell(f"as {name}")

    def act(self, action):
        if action == "exit":
            self.process.kill()
            self.process.wait()
        elif action == "close owner":
            self.owner.close()
        elif action == "close helper":
            self.helper.close()
        else:
            self.helper.write(action)


def state(tester, name):
    return {each["name"]: each["state"] for each in tester.status()["participants"]}.get(name)


def check(server, cleanups, wait, kill, action):
    tester, stepper, later = Client(), Client(), Client("later")
    a = Participant("a", kill == "exit", cleanups)
    b = Participant("b", action == "exit", cleanups)
    a.act(wait)
    later.write("sleep 2h")
    stepper.write("step")
    wait_until(lambda: (status := tester.status())["held_by"] == ["b"] and "stop" not in status)

    with paused(server):
        if action != "exit":
            # A connection that has sent part of a line is ahead in the daemon's queue.
            (b.owner if action == "close owner" else b.helper).socket.sendall(action[:1].encode())
        a.act(kill)
        b.act(action if action in ["exit", "close owner"] else action[1:])

    is_still_here = kill == "close helper"
    wait_until(lambda: state(tester, "a") == ("busy" if is_still_here else None))
    if action.startswith("send"):
        if is_still_here:
            assert b.helper.read() == ok_at(0)
            assert tester.status()["participants"][0]["unread"] == 1
            assert a.owner.ask("receive") == "message 2027-01-01T00:00:00.000Z b hello"
        else:
            assert b.helper.read().startswith("error unknown_name ")
    else:
        # Either a holds the clock, or the step passes over its wake-up.
        wait_until(lambda: state(tester, "b") != "busy")
        assert tester.ask("now") == ok_at(0 if is_still_here else 2)


for case in itertools.product(
    ["sleep 1h", "receive 1h"],
    ["close helper", "close owner", "exit"],
    ["send a hello", "sleep 3h", "receive", "leave", "close owner", "exit"],
):
    print(case, flush=True)
    with contextlib.ExitStack() as cleanups, daemon("--stopped") as server:
        check(server, cleanups, *case)
