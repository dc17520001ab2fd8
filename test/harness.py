"""What the Python scripts share: a daemon to test, and a connection to it."""
import contextlib
import json
import os
import resource
import signal
import socket
import subprocess
import time

PROGRAM = os.environ["PROGRAM"]
os.environ["PRETEND_CLOCK"] = "clock.sock"
os.environ.pop("PRETEND_NAME", None)

_, hard_file_limit = resource.getrlimit(resource.RLIMIT_NOFILE)
resource.setrlimit(resource.RLIMIT_NOFILE, (hard_file_limit, hard_file_limit))


@contextlib.contextmanager
def daemon(*options, max_files=None, max_memory=None, is_stopped_by_test=False, log=None):
    def limit_files():
        if max_files:
            resource.setrlimit(resource.RLIMIT_NOFILE, (max_files, max_files))

    # A hang raises KeyboardInterrupt, so that the daemon is still stopped.
    signal.signal(signal.SIGALRM, signal.default_int_handler)
    signal.alarm(120)
    process = subprocess.Popen(
        [PROGRAM, "serve", "--start=2027-01-01", *options],
        stdout=subprocess.PIPE,
        stderr=log,
        preexec_fn=limit_files,
        env={**os.environ, "STET_MEMORY": max_memory} if max_memory else None,
    )
    try:
        assert process.stdout.readline().startswith(b"listening")
        yield process
        if is_stopped_by_test:
            assert process.wait() == 0
        else:
            assert process.poll() is None, "the daemon died"
    finally:
        process.kill()
        process.wait()


@contextlib.contextmanager
def paused(process):
    """Keeps the daemon from running, as a busy machine may."""
    process.send_signal(signal.SIGSTOP)
    os.waitpid(process.pid, os.WUNTRACED)
    try:
        yield
    finally:
        process.send_signal(signal.SIGCONT)


def wait_until(condition):
    while not condition():
        time.sleep(0.01)


class Client:
    def __init__(self, name=None):
        self.socket = socket.socket(socket.AF_UNIX)
        self.socket.connect("clock.sock")
        self.lines = self.socket.makefile("rb")
        if name:
            self.tell(f"join {name}")

    def write(self, request):
        self.socket.sendall(request.encode() + b"\n")

    def read(self):
        return self.lines.readline().decode().removesuffix("\n")

    def ask(self, request):
        self.write(request)
        return self.read()

    def ask_whole(self, request):
        """Returns None if the daemon hangs up before the reply's end."""
        with contextlib.suppress(ConnectionError):  # A refusal may have come already.
            self.write(request)
        with contextlib.suppress(ConnectionError):
            line = self.lines.readline().decode()
            return line[:-1] if line.endswith("\n") else None

    def tell(self, request):
        reply = self.ask(request)
        assert reply.startswith("ok "), f"{request[:80]}: {reply}"

    def status(self):
        return json.loads(self.ask("status").split(" ", 2)[2])

    def close(self):
        self.lines.close()
        self.socket.close()


def is_listening():
    try:
        Client().close()
        return True
    except ConnectionError:
        return False


def ok_at(hour):
    return f"ok 2027-01-01T{hour:02}:00:00.000Z"
