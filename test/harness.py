"""What all the Python scripts share: a daemon for each case, and a connection to it.

A script marks each of its cases with `@case()`, and ends by calling `run_cases`.
"""
import contextlib
import inspect
import itertools
import json
import os
import resource
import signal
import socket
import subprocess
import sys
import tempfile
import time

PROGRAM = os.environ["PROGRAM"]
os.environ["PRETEND_CLOCK"] = "clock.sock"
os.environ.pop("PRETEND_NAME", None)

_, hard_file_limit = resource.getrlimit(resource.RLIMIT_NOFILE)
resource.setrlimit(resource.RLIMIT_NOFILE, (hard_file_limit, hard_file_limit))


class Daemon:
    def __init__(self, **settings):
        self.settings = settings
        self.is_shutting_down = False
        self.start(**settings)

    def start(self, is_clock_stopped=False, max_files=None, max_memory=None, is_quiet=False):
        def limit_files():
            if max_files:
                resource.setrlimit(resource.RLIMIT_NOFILE, (max_files, max_files))

        self.process = subprocess.Popen(
            [PROGRAM, "serve", "--start=2027-01-01", *(["--stopped"] if is_clock_stopped else [])],
            stdout=subprocess.PIPE,
            stderr=subprocess.DEVNULL if is_quiet else None,
            preexec_fn=limit_files,
            env={**os.environ, "STET_MEMORY": max_memory} if max_memory else None,
        )

    def expect_listening(self):
        assert self.process.stdout.readline().startswith(b"listening")

    def expect_no_crash(self):
        if self.is_shutting_down:
            assert self.process.wait() == 0
        else:
            assert self.process.poll() is None, "the daemon died"

    def kill(self):
        self.process.kill()
        self.process.wait()

    def restart(self, **changes):
        self.expect_no_crash()
        self.kill()
        self.start(**self.settings | changes)
        self.expect_listening()

    def shut_down(self, signal_number=signal.SIGTERM):
        """Returns once the daemon has noticed the signal."""
        self.is_shutting_down = True
        self.process.send_signal(signal_number)
        wait_until(lambda: not is_listening())

    @contextlib.contextmanager
    def paused(self):
        """Keeps the daemon from running, as a busy machine may."""
        self.process.send_signal(signal.SIGSTOP)
        os.waitpid(self.process.pid, os.WUNTRACED)
        try:
            yield
        finally:
            self.process.send_signal(signal.SIGCONT)


CASES = []


def case(*choices, **settings):
    """Marks a case, which is run with every way of taking one argument from each list of choices.

    If it has a parameter called `server` after those, that's given its Daemon. The settings are for
    `Daemon.start`, and override those of `run_cases`.
    """

    def add(function):
        CASES.extend((function, arguments, settings) for arguments in itertools.product(*choices))
        return function

    return add


def seeds(usual):
    """Returns the range that two numbers on the command line give, or else the usual seeds."""
    return range(*map(int, sys.argv[1:])) if sys.argv[1:] else usual


def run_cases(**usual_settings):
    """Runs each in a new folder, with a new daemon."""
    top = os.getcwd()

    # A hang raises KeyboardInterrupt, so that the daemon is still killed.
    signal.signal(signal.SIGALRM, signal.default_int_handler)
    for function, arguments, settings in CASES:
        print(function.__name__, *(getattr(it, "__name__", it) for it in arguments), flush=True)
        os.chdir(tempfile.mkdtemp(dir=top))
        signal.alarm(120)
        began = time.monotonic()
        run_case(function, arguments, usual_settings | settings)
        print(f"  passed in {time.monotonic() - began:.1f} s", flush=True)


def run_case(function, arguments, settings):
    server = Daemon(**settings)
    try:
        server.expect_listening()
        if "server" in inspect.signature(function).parameters:
            function(*arguments, server=server)
        else:
            function(*arguments)

        server.expect_no_crash()
    finally:
        server.kill()


def wait_until(condition):
    while not condition():
        time.sleep(0.01)


class Client:
    def __init__(self, name=None):
        self.socket = socket.socket(socket.AF_UNIX)
        self.socket.connect("clock.sock")
        self.lines = self.socket.makefile("rb")
        if name:
            self.tell(f"join {name}")

    def write(self, request):
        self.socket.sendall(request.encode() + b"\n")

    def read(self):
        return self.lines.readline().decode().removesuffix("\n")

    def ask(self, request):
        self.write(request)
        return self.read()

    def ask_whole(self, request):
        """Returns None if the daemon hangs up before the reply's end."""
        with contextlib.suppress(ConnectionError):  # A refusal may have come already.
            self.write(request)
        with contextlib.suppress(ConnectionError):
            line = self.lines.readline().decode()
            return line[:-1] if line.endswith("\n") else None

    def tell(self, request):
        reply = self.ask(request)
        assert reply.startswith("ok "), f"{request[:80]}: {reply}"

    def status(self):
        return json.loads(self.ask("status").split(" ", 2)[2])

    def close(self):
        self.lines.close()
        self.socket.close()


def is_listening():
    try:
        Client().close()
        return True
    except ConnectionError:
        return False


def ok_at(hour):
    return f"ok 2027-01-01T{hour:02}:00:00.000Z"
