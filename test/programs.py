"""What the scripts that start real programs share. Importing this puts `pretend` on the PATH."""
import contextlib
import os
import pathlib
import select
import signal
import subprocess
import time

from harness import PROGRAM, Client

os.symlink(PROGRAM, "pretend")
os.environ["PATH"] = f"{os.getcwd()}:{os.environ['PATH']}"


def day(number):
    return f"2027-01-{number:02}T00:00:00.000Z"


def pretend(*words):
    """Returns the exit code and the output, once all who share that have closed it."""
    done = subprocess.run(["pretend", *words], capture_output=True, text=True)
    return done.returncode, done.stdout.strip()


def spawn(name, script, **options):
    with open(f"{name}.out", "w") as output:
        command = ["pretend", "spawn", name, "sh", "-c", script]
        return subprocess.run(command, stdout=output, stderr=output, **options).returncode


@contextlib.contextmanager
def running(commands, pause=0, **options):
    """Gives a process for each command, and kills them afterward."""
    processes = []
    try:
        for command in commands:
            processes.append(subprocess.Popen(command, **options))
            time.sleep(pause)

        yield processes
    finally:
        for process in processes:
            process.kill()
        for process in processes:
            process.wait()


def idle_processes(count):
    return running([["sleep", "120"]] * count)


@contextlib.contextmanager
def busy_program(name):
    """Gives the process of a participant that has joined, and does nothing by itself."""
    command = ["pretend", "run", name, "sh", "-c", "echo; exec cat"]
    with running([command], stdin=subprocess.PIPE, stdout=subprocess.PIPE) as [process]:
        assert process.stdout.readline()
        yield process


def fork(work):
    pid = os.fork()
    if pid == 0:
        try:
            work()
        finally:
            os._exit(0)
    return pid


def printed(name):
    return pathlib.Path(f"{name}.out").read_text().splitlines()


def entry(name):
    return next((each for each in Client().status()["participants"] if each["name"] == name), None)


def parent_of(pid):
    return int(pathlib.Path(f"/proc/{pid}/stat").read_text().rsplit(")", 1)[1].split()[1])


@contextlib.contextmanager
def until_dead(pid):
    descriptor = os.pidfd_open(pid)
    yield
    select.select([descriptor], [], [])
    os.close(descriptor)


def kill(pid):
    with until_dead(pid):
        os.kill(pid, signal.SIGKILL)
