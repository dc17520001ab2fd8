#!/usr/bin/env python3
"""Real programs that are spawned under the built daemon, and end in every way."""
import concurrent.futures
import contextlib
import os
import pathlib
import signal
import subprocess
import time

from harness import Client, case, run_cases, wait_until
from programs import day, entry, kill, parent_of, pretend, printed, spawn, until_dead


@case()
def a_parent_wakes_when_its_child_ends():
    assert spawn("kid", "exec pretend sleep 2d") == 0
    assert spawn("parent", "pretend wait kid; pretend now") == 0
    assert pretend("step", "5d") == (0, day(6))
    assert printed("parent") == ["exited 0", day(3)]
    assert pretend("status") == (0, f"{day(6)}, stopped")


@case()
def a_parent_spawns_a_child_and_hears_that_it_failed():
    assert 0 == spawn("parent", """
        pretend spawn kid sh -c "pretend sleep 2d; exit 7"
        pretend wait kid 1d; echo $?; pretend wait kid; echo $?; pretend now""")
    assert pretend("step", "5d") == (0, day(6))
    assert printed("parent") == ["3", "exited 7", "4", day(3)]


@case()
def a_crash_fails_every_step_until_it_is_heard():
    spawn("coach", "ulimit -c 0; pretend sleep 11d; kill -SEGV $$")
    status = f"{day(31)}, stopped\n  coach: failed at {day(12)}, killed 11"
    step = subprocess.run(["pretend", "step", "30d"], capture_output=True, text=True)
    assert (step.returncode, step.stdout, step.stderr) == (4, f"{day(31)}\n", f"{status}\n")
    assert pretend("status") == (0, status)
    assert pretend("status", "--json")[1].endswith(
        f'"failures":[{{"name":"coach","at":"{day(12)}","outcome":"killed 11"}}]}}'
    )
    assert Client().ask("settle") == f"failed {day(31)} 1"
    assert pretend("spawn", "coach", "touch", "started") == (1, "") and not os.path.exists("started")
    assert Client().ask("send coach hi").startswith("error unknown_name ")
    for _ in range(2):
        assert pretend("wait", "coach") == (4, "killed 11")

    assert pretend("settle") == (0, day(31)) and "failures" not in pretend("status", "--json")[1]
    assert pretend("spawn", "coach", "true") == (0, "")


@case()
def a_program_that_cannot_start_has_failed_and_a_lost_child_has_not():
    assert pretend("spawn", "bad", "./missing") == (0, "")
    assert pretend("settle") == (4, day(1)) and pretend("wait", "bad") == (4, "exited 127")
    assert pretend("wait", "nobody") == (1, "")
    assert pretend("announce", "late") == pretend("lost", "late") == (0, "")
    assert pretend("settle") == (0, day(1)) and pretend("wait", "late") == (4, "lost")


@case()
def a_wait_that_timed_out_has_heard_nothing():
    for microseconds in range(1, 3000, 100):
        spawn("kid", "exit 1")
        waited = pretend("wait", "kid", "--timeout", f"{microseconds}us")
        assert (waited, pretend("settle")[0]) in [((4, "exited 1"), 0), ((3, ""), 4)]
        assert pretend("wait", "kid") == (4, "exited 1")


@case(["exec pretend sleep 10d", "pretend sleep 10d; true"], [False, True])
def a_step_cannot_overtake_a_kill(script, is_daemon_late, server):
    spawn("kid", script)
    spawn("parent", "pretend wait kid; pretend now")
    assert pretend("step", "1d") == (0, day(2))
    assert pretend("wait", "kid", "--timeout", "100ms") == (3, "")
    assert pretend("wait", "kid", "1d") == (1, "")
    tester, pid = Client(), entry("kid")["pid"]
    tester.tell("now")
    with server.paused() if is_daemon_late else contextlib.nullcontext():
        tester.socket.sendall(b"step ")
        kill(pid)
        tester.write("20d")

    assert tester.read() == f"ok {day(22)}"
    assert printed("parent") == ["killed 9", day(2)]


@case([signal.SIGCONT], ["killed 9"])
@case([signal.SIGKILL], ["unknown"])
def a_slow_keeper_holds_the_clock(then, outcome):
    spawn("kid", "pretend sleep 10d; true")
    spawn("parent", "pretend wait kid; pretend now")
    assert pretend("step", "1d") == (0, day(2))
    pid = entry("kid")["pid"]
    keeper = parent_of(pid)
    os.kill(keeper, signal.SIGSTOP)
    try:
        kill(pid)
        assert pretend("step", "20d", "--timeout", "100ms") == (3, "")
        assert entry("kid").keys() == {"name", "state", "held_ms", "unread"}
        assert pretend("send", "kid", "hello") == (1, "")
    finally:
        os.kill(keeper, then)

    assert pretend("settle") == (0, day(22))
    assert printed("parent") == [outcome, day(2)]


@case()
def a_keeper_has_its_name_only_in_its_command_line():
    spawn("kid", "exec sleep 100")
    keeper = pathlib.Path(f"/proc/{parent_of(entry('kid')['pid'])}")
    names = (keeper / "cmdline").read_text().split("\0")[0], (keeper / "comm").read_text().strip()
    assert pretend("kill", "kid") == (0, "") and names == ("pretend-keeper", "exe")


@case()
def a_program_outlives_its_keeper():
    spawn("kid", "pretend sleep 2d; pretend now")
    kill(parent_of(entry("kid")["pid"]))
    spawn("parent", "pretend wait kid; pretend now")
    assert pretend("step", "5d") == (0, day(6))
    assert printed("kid") == [day(3)] and printed("parent") == ["unknown", day(3)]


@case([15])
def a_keeper_outlives_a_signal_to_its_group(number):
    spawn("kid", "exec sleep 100", start_new_session=True)
    os.killpg(os.getpgid(entry("kid")["pid"]), number)
    assert pretend("wait", "kid") == (4, f"killed {number}")


@case()
def a_keeper_ends_with_its_program_once_the_daemon_has_gone():
    environment = {**os.environ, "PRETEND_CLOCK": "other.sock"}
    with subprocess.Popen(["pretend", "serve"], env=environment, stdout=subprocess.PIPE) as other:
        try:
            spawn("kid", "echo $$; exec sleep 100", env=environment)
            wait_until(lambda: printed("kid"))
        finally:
            other.kill()

    pid, began = int(printed("kid")[0]), time.monotonic()
    with until_dead(parent_of(pid)):
        os.kill(pid, signal.SIGKILL)

    assert time.monotonic() - began < 4


@case()
def the_program_is_running_and_holds_the_clock_when_spawn_returns():
    for _ in range(20):
        with open("kid.out", "w") as output:
            subprocess.run(["pretend", "spawn", "kid", "sleep", "100"], stdout=output, check=True)

        kid = entry("kid")
        try:
            assert kid["state"] == "busy"
            assert os.readlink(f"/proc/{kid['pid']}/exe").endswith("/sleep")
        finally:
            kill(kid["pid"])

        assert entry("kid") is None
        assert pretend("wait", "kid") == (4, "killed 9")


@case()
def the_program_runs_as_under_run_but_with_no_input():
    script = """
        cat; echo "$PRETEND_NAME" "$@" | od -c; echo error >&2; echo third >&3
        umask; ulimit -n; ls /proc/$$/fd
        env | grep -v ^_= | sed '/^PRETEND_AS=a /s/[0-9][0-9]*$/STAMP/' | sort
        exec grep '^Sig[BI]' /proc/self/status"""

    def output(verb, redirection):
        line = f'echo in | pretend {verb} a -- sh -c "$0" sh --x "y z" "$1" {redirection} 2>&1 3>&1'
        return subprocess.check_output(["sh", "-c", f"ulimit -Sn 500; {line}", script, b"caf\xe9"])

    under_run = output("run", "< /dev/null")
    assert output("spawn", "") == under_run and b"error\nthird\n" in under_run
    assert pretend("wait", "a") == (0, "exited 0")

    # Nothing else keeps its output open, or this would hang.
    assert pretend("spawn", "b", "sh", "-c", "exec pretend sleep 1d > /dev/null 2>&1") == (0, "")
    assert pretend("step") == (0, day(2))


@case()
def each_way_to_end_has_its_outcome():
    pathlib.Path("plain").write_text("")
    for outcome, *program in [
        ["exited 0", "true"],
        ["exited 255", "sh", "-c", "exit 255"],
        ["exited 137", "sh", "-c", "exit 137"],
        ["killed 9", "sh", "-c", "kill -9 $$"],
        ["exited 127", "./missing"],
        ["exited 127", "--", "--help"],
        ["exited 126", "./plain"],
        ["left", "sh", "-c", "pretend leave; exit 7"],
    ]:
        assert pretend("spawn", "a", *program) == (0, "")
        assert pretend("wait", "a") == (0 if outcome in ["exited 0", "left"] else 4, outcome)

    assert pretend("run", "a", "false") == (1, "") and pretend("wait", "a") == (0, "left")
    assert pretend("spawn", "a") == (2, "") and pretend("spawn", "a/b", "true") == (2, "")


@case()
def a_program_that_left_is_not_taken_for_the_next_with_its_name():
    spawn("a", "pretend leave; echo $$; exec sleep 100")
    wait_until(lambda: printed("a"))
    pid = int(printed("a")[0])
    spawn("a", "pretend sleep 1d")
    with until_dead(parent_of(pid)):
        os.kill(pid, signal.SIGKILL)

    assert pretend("step") == (0, day(2)) and pretend("wait", "a") == (0, "exited 0")


@case()
def nothing_starts_if_announce_would_be_refused():
    sleeper = Client("sleeper")
    sleeper.tell("announce child")
    sleeper.write("sleep 1d")
    for name, parent in [("sleeper", ""), ("child", ""), ("a", "sleeper"), ("a", "nobody")]:
        environment = {**os.environ, "PRETEND_NAME": parent}
        refused = subprocess.run(["pretend", "announce", name], env=environment, capture_output=True)
        assert spawn(name, "touch started", env=environment) == refused.returncode == 1
        assert printed(name) == refused.stderr.decode().splitlines()

    assert Client().status()["held_by"] == ["child"] and not os.path.exists("started")


@case()
def of_many_that_spawn_one_name_at_once_exactly_one_does():
    with concurrent.futures.ThreadPoolExecutor(8) as pool:
        codes = pool.map(lambda _: spawn("a", "echo >> starts; pretend sleep 1d"), range(8))
        assert sorted(codes) == [0] + [1] * 7

    assert pretend("step") == (0, day(2)) and pretend("wait", "a") == (0, "exited 0")
    assert pathlib.Path("starts").read_text() == "\n"


run_cases(is_clock_stopped=True)
