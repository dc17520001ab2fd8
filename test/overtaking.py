#!/usr/bin/env python3
"""However late the built daemon runs, nothing overtakes what came before it."""
import contextlib
import os
import signal
import subprocess

from harness import PROGRAM, Client, case, ok_at, run_cases, wait_until
from programs import busy_program, fork

WAITS = ["sleep 1h", "receive 1h", "wait b 1h"]
ACTIONS = ["send a hello", "sleep 3h", "receive", "leave", "close owner", "exit"]


class Participant:
    """Has a process of its own or else a connection that owns it, and a helper to speak for it."""

    def __init__(self, name, has_process, cleanups):
        if has_process:
            self.process = cleanups.enter_context(busy_program(name))
        else:
            self.owner = Client(name)
        self.helper = Client()
        self.helper.tell(f"as {name}")

    def begin(self, action):
        """Sends an action's first byte, so the daemon turns to it first. Returns what's left."""
        if action == "close owner":
            self.owner.socket.sendall(b" ")
        elif action != "exit":
            self.helper.socket.sendall(action[0].encode())
            return action[1:]
        return action

    def act(self, action):
        if action == "exit":
            self.process.kill()
            self.process.wait()
        elif action == "close owner":
            self.owner.close()
        elif action == "close helper":
            self.helper.close()
        else:
            self.helper.write(action)


def state(tester, name):
    return {each["name"]: each["state"] for each in tester.status()["participants"]}.get(name)


@case(WAITS, ["close helper", "close owner", "exit"], ACTIONS, is_clock_stopped=True)
def nothing_overtakes_a_killed_wait(wait, kill, action, server):
    """Kills a's wait in one way, and then has b act in one way."""
    with contextlib.ExitStack() as cleanups:
        tester, stepper, later = Client(), Client(), Client("later")
        a = Participant("a", kill == "exit", cleanups)
        b = Participant("b", action == "exit", cleanups)
        a.act(wait)
        later.write("sleep 2h")
        stepper.write("step")
        wait_until(lambda: (status := tester.status())["held_by"] == ["b"] and "stop" not in status)

        with server.paused():
            rest = b.begin(action)
            a.act(kill)
            b.act(rest)

        is_still_here = kill == "close helper"
        wait_until(lambda: state(tester, "a") == ("busy" if is_still_here else None))
        if action.startswith("send"):
            if is_still_here:
                assert b.helper.read() == ok_at(0)
                assert tester.status()["participants"][0]["unread"] == 1
                assert a.owner.ask("receive") == "message 2027-01-01T00:00:00.000Z b hello"
            else:
                assert b.helper.read().startswith("error unknown_name ")
        else:
            # Either a holds the clock, or the step passes over its wake-up.
            wait_until(lambda: state(tester, "b") != "busy")
            assert tester.ask("now") == ok_at(0 if is_still_here else 2)


@case(WAITS, [signal.SIGTERM, signal.SIGINT], ACTIONS)
def nothing_overtakes_a_shutdown(wait, signal_number, action, server):
    """Signals the daemon while a waits, and then has b act in one way."""
    with contextlib.ExitStack() as cleanups:
        tester, a = Client(), Participant("a", False, cleanups)
        b = Participant("b", action == "exit", cleanups)
        a.act(wait)
        rest = b.begin(action)
        wait_until(lambda: tester.status()["held_by"] == ["b"])
        server.shut_down(signal_number)
        with contextlib.suppress(ConnectionError):  # The daemon may have gone by now.
            b.act(rest)

        assert a.helper.read() == ""

@case()
def what_a_process_sent_is_taken_before_its_exit(server):
    def work():
        me = Client("hasty")
        os.kill(os.getpid(), signal.SIGSTOP)
        me.write("send reader one\nsend reader two")

    reader = Client("reader")
    hasty = fork(work)
    os.waitpid(hasty, os.WUNTRACED)
    reader.tell("now")
    with server.paused():
        os.kill(hasty, signal.SIGCONT)
        os.waitpid(hasty, 0)

    for text in ["one", "two"]:
        assert reader.ask("receive 1h") == f"message 2027-01-01T00:00:00.000Z hasty {text}"


@case()
def an_exit_during_a_shutdown_wakes_nobody(server):
    sleeper, tester = Client("sleeper"), Client()
    sleeper.tell("announce busy")
    with subprocess.Popen([PROGRAM, "run", "busy", "cat"], stdin=subprocess.PIPE):
        wait_until(lambda: tester.status()["participants"][0]["state"] == "busy")
        sleeper.write("sleep 1h")
        wait_until(lambda: tester.status()["held_by"] == ["busy"])
        server.shut_down()

    assert sleeper.read() == ""


@case()
def nor_does_a_hang_up(server):
    sleeper, busy = Client("sleeper"), Client("busy")
    sleeper.write("sleep 1h")
    wait_until(lambda: busy.status()["held_by"] == ["busy"])
    server.shut_down()
    busy.close()
    assert sleeper.read() == ""


run_cases()
