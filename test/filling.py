"""What the scripts that fill the daemon's memory share."""
import contextlib
import multiprocessing
import os
import pathlib
import signal
import subprocess
import sys
import time

from harness import Client, ok_at
from programs import day, pretend, running

# What a connection is told, and what a command then prints.
FULL = "error full the daemon is short of memory or descriptors"
FULL_COMPLAINT = "pretend: the daemon is short of memory or descriptors"


def ask_all(client, requests):
    replies = []
    for start in range(0, len(requests), 200):
        batch = requests[start : start + 200]
        client.write("\n".join(batch))
        replies += [client.read() for _ in batch]

    return replies


def accepted(names, replies):
    """Returns the names whose requests were accepted. The others have to be refused as full."""
    assert set(replies) <= {ok_at(0), FULL}, set(replies)
    return [name for name, reply in zip(names, replies) if reply == ok_at(0)]


def announce(client, width, most=sys.maxsize, first=0, prefix=""):
    """Announces names with that many digits, until the daemon is full at most. Returns them."""
    names = []
    for start in range(first, first + most, 500):
        numbers = range(start, min(start + 500, first + most))
        batch = [f"{prefix}{number:0{width}}" for number in numbers]
        replies = ask_all(client, [f"announce {name}" for name in batch])
        names += accepted(batch, replies)
        if replies[-1] == FULL:
            break

    return names


def ask_to_spawn(names):
    return ask_all(Client(), [f"spawn {name}" for name in names])


def spawn_and_fail(keeper, names, outcome):
    """Has one child spawn them all, and reports how it ended. Returns those that were accepted."""
    with multiprocessing.get_context("fork").Pool(1) as child:
        names = accepted(names, child.apply(ask_to_spawn, [names]))

    assert set(ask_all(keeper, [f"report {name} {outcome}" for name in names])) <= {ok_at(0)}
    return names


def report_lost(client, names):
    assert set(ask_all(client, [f"lost {name}" for name in names])) <= {ok_at(0)}


def long_text(number):
    return f"{number} {'x' * 60000}"


def send_mail(sender, to, most):
    """Sends long messages, numbered from 0, until the daemon is full at most. Returns how many."""
    for number in range(most):
        reply = sender.ask(f"send {to} {long_text(number)}")
        if reply != ok_at(0):
            assert reply == FULL, reply
            return number

    return most


def fill_inbox(sender, to):
    count = send_mail(sender, to, 2000)
    assert count < 2000, "the daemon is far past its limit"
    return count


def read_mail(reader, sender_name, count):
    for number in range(count):
        assert reader.ask("receive") == f"message {day(1)} {sender_name} {long_text(number)}"


@contextlib.contextmanager
def sleepers(count, pause=0):
    """Runs programs that each try to sleep. Gives a function that returns their complaints."""
    commands = [["pretend", "run", f"p{n}", "pretend", "sleep", "1d"] for n in range(count)]
    with open("errors", "w") as errors, running(commands, pause, stderr=errors):
        yield lambda: set(pathlib.Path("errors").read_text().splitlines())


@contextlib.contextmanager
def detached_names(most, width=0):
    """Has one process join until it's refused. Gives how many it joined, and the last reply."""

    def join_all(pipe):
        count, reply = 0, ok_at(0)
        while count < most and reply == ok_at(0):
            with contextlib.closing(Client()) as client:
                reply = client.ask_whole(f"join n{count:0{width}}")
                if reply == ok_at(0):
                    count += 1
                    reply = client.ask_whole("detach")

        pipe.send((count, reply))
        signal.pause()

    ours, theirs = multiprocessing.Pipe()
    process = multiprocessing.get_context("fork").Process(target=join_all, args=[theirs])
    process.start()
    theirs.close()
    try:
        yield ours.recv()
    finally:
        process.kill()
        process.join()


def receive():
    """Returns the exit code and the output of a command that takes the reader's next message."""
    variables = {**os.environ, "PRETEND_NAME": "reader"}
    command = ["pretend", "receive"]
    done = subprocess.run(command, env=variables, capture_output=True, text=True, timeout=20)
    return done.returncode, done.stdout


def receive_all(helper):
    texts = []
    while (reply := helper.ask("receive 0s")).startswith("message "):
        texts.append(reply.split(" ", 3)[3])

    assert reply == ok_at(0), reply
    return texts


def expect_only(*names):
    """Gives the others 10 s to go."""
    deadline = time.monotonic() + 10
    while True:
        code, status = pretend("status")
        listed = [line.split(":")[0].strip() for line in status.splitlines()[1:]]
        if code == 0 and listed == sorted(names):
            return

        assert time.monotonic() < deadline, f"exit code {code}, and {len(listed)} are listed"
        time.sleep(0.05)
