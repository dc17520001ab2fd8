"""What the scripts that fill the daemon's memory share."""
import contextlib
import itertools
import multiprocessing
import os
import pathlib
import resource
import signal
import subprocess
import time

from harness import Client, ok_at
from programs import pretend

FULL = "the daemon is short of memory or descriptors"

_, max_files = resource.getrlimit(resource.RLIMIT_NOFILE)
resource.setrlimit(resource.RLIMIT_NOFILE, (max_files, max_files))


def ask_all(client, requests):
    replies = []
    for start in range(0, len(requests), 200):
        batch = requests[start : start + 200]
        client.write("\n".join(batch))
        replies += [client.read() for _ in batch]

    return replies


def announce_until_full(client, prefix, width=0):
    names = []
    for start in itertools.count(0, 200):
        batch = [f"{prefix}{number:0{width}}" for number in range(start, start + 200)]
        replies = ask_all(client, [f"announce {name}" for name in batch])
        names += [name for name, reply in zip(batch, replies) if reply == ok_at(0)]
        if set(replies) != {ok_at(0)}:
            assert set(replies) <= {ok_at(0), f"error full {FULL}"}, set(replies)
            return names


def report_lost(client, names):
    assert set(ask_all(client, [f"lost {name}" for name in names])) <= {ok_at(0)}


def long_text(number):
    return f"{number} {'x' * 60000}"


def fill_inbox(name):
    """Sends long messages, numbered from 0, until one is refused. Returns how many went."""
    with contextlib.closing(Client()) as sender:
        count = 0
        while (reply := sender.ask(f"send {name} {long_text(count)}")) == ok_at(0):
            count += 1

    assert reply == f"error full {FULL}", reply
    return count


@contextlib.contextmanager
def running(commands, pause=0):
    """Starts them, and kills them afterward. Gives a function that returns their complaints."""
    processes = []
    with open("errors", "w") as errors:
        try:
            for command in commands:
                processes.append(subprocess.Popen(command, stderr=errors))
                time.sleep(pause)

            yield lambda: set(pathlib.Path("errors").read_text().splitlines())
        finally:
            for process in processes:
                process.kill()
            for process in processes:
                process.wait()


@contextlib.contextmanager
def reader():
    command = ["pretend", "run", "reader", "sh", "-c", "echo; exec cat"]
    with subprocess.Popen(command, stdin=subprocess.PIPE, stdout=subprocess.PIPE) as process:
        assert process.stdout.readline()
        try:
            yield
        finally:
            process.kill()


def sleepers(count, pause=0):
    commands = (["pretend", "run", f"p{n}", "pretend", "sleep", "1d"] for n in range(count))
    return running(commands, pause)


@contextlib.contextmanager
def detached_names(most, width=0):
    """Has one process join until it's refused. Gives how many it joined, and the last reply."""

    def join_all(pipe):
        count, reply = 0, ok_at(0)
        while count < most and reply == ok_at(0):
            with contextlib.closing(Client()) as client:
                reply = client.ask_whole(f"join n{count:0{width}}")
                if reply == ok_at(0):
                    count += 1
                    reply = client.ask_whole("detach")

        pipe.send((count, reply))
        signal.pause()

    ours, theirs = multiprocessing.Pipe()
    process = multiprocessing.get_context("fork").Process(target=join_all, args=[theirs])
    process.start()
    theirs.close()
    try:
        yield ours.recv()
    finally:
        process.kill()
        process.join()


def receive():
    """Returns the exit code and the output of a command that takes the reader's next message."""
    variables = {**os.environ, "PRETEND_NAME": "reader"}
    command = ["pretend", "receive"]
    done = subprocess.run(command, env=variables, capture_output=True, text=True, timeout=20)
    return done.returncode, done.stdout


def receive_all(helper):
    texts = []
    while (reply := helper.ask("receive 0s")).startswith("message "):
        texts.append(reply.split(" ", 3)[3])

    assert reply == ok_at(0), reply
    return texts


def expect_only(*names):
    """Gives the others 10 s to go."""
    deadline = time.monotonic() + 10
    while True:
        code, status = pretend("status")
        listed = [line.split(":")[0].strip() for line in status.splitlines()[1:]]
        if code == 0 and listed == sorted(names):
            return

        assert time.monotonic() < deadline, f"exit code {code}, and {len(listed)} are listed"
        time.sleep(0.05)
