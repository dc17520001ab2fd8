#!/usr/bin/env python3
"""Real programs that `kill` ends, or has to leave alone, under the built daemon."""
import concurrent.futures
import contextlib
import os
import select
import signal
import subprocess

from harness import Client, case, run_cases, wait_until
from programs import day, entry, kill, parent_of, pretend, printed, spawn, until_dead


@case()
def a_killed_program_has_left_and_its_name_is_free():
    mailer = "exec 2> /dev/null; while pretend sleep 1d; do pretend now; done"
    assert spawn("mailer", mailer) == 0 and pretend("step", "2d") == (0, day(3))
    pid = entry("mailer")["pid"]
    done = subprocess.run(["pretend", "kill", "mailer"], capture_output=True)
    assert (done.returncode, done.stdout, done.stderr) == (0, b"", b"")
    assert not os.path.exists(f"/proc/{pid}")
    assert pretend("status") == (0, f"{day(3)}, stopped")
    assert pretend("step", "1d") == (0, day(4)) and pretend("wait", "mailer") == (0, "left")
    assert printed("mailer") == [day(2), day(3)]

    assert spawn("mailer", mailer) == 0 and pretend("step", "1d") == (0, day(5))
    assert printed("mailer") == [day(5)]


@case()
def killing_a_busy_program_frees_the_clock():
    spawn("stuck", "trap '' TERM; exec sleep 1000")
    spawn("a", "pretend sleep 1d; pretend now")
    assert pretend("step", "2d", "--timeout", "1s") == (3, "")
    assert pretend("kill", "stuck") == (0, "")
    assert pretend("settle") == (0, day(3)) and printed("a") == [day(2)]


@case()
def a_parent_wakes_when_its_child_is_killed():
    spawn("kid", "exec pretend sleep 10d")
    spawn("parent", "pretend wait kid; pretend now")
    assert pretend("step", "1d") == (0, day(2))
    assert Client().ask("kill kid") == f"ok {day(2)}"
    assert pretend("step", "20d") == (0, day(22))
    assert printed("parent") == ["left", day(2)] and printed("kid") == []


@case()
def a_busy_participant_kills_its_child():
    spawn("boss", """
        pretend spawn kid pretend sleep 10d
        pretend wait kid 3d || pretend kill kid; pretend wait kid; pretend now""")
    assert pretend("step", "5d") == (0, day(6))
    assert printed("boss") == ["left", day(4)]


@case()
def the_children_of_a_killed_program_carry_on():
    spawn("parent", """
        pretend spawn kid sh -c "pretend sleep 2d; pretend now"; pretend wait kid 2> /dev/null""")
    assert pretend("step", "1d") == (0, day(2)) and pretend("kill", "parent") == (0, "")
    assert pretend("step", "2d") == (0, day(4)) and printed("parent") == [day(3)]
    assert pretend("wait", "kid") == (0, "exited 0")


@case()
def a_name_that_has_gone_can_be_killed_again_and_again():
    assert pretend("spawn", "quick", "true") == (0, "") and pretend("settle") == (0, day(1))
    assert pretend("kill", "quick") == pretend("kill", "quick") == (0, "")
    assert pretend("wait", "quick") == (0, "exited 0") and pretend("kill", "nobody") == (1, "")


@case()
def only_another_program_that_was_spawned_can_be_killed():
    spawn("me", "pretend kill me 2> /dev/null; echo $?")
    assert pretend("wait", "me") == (0, "exited 0") and printed("me") == ["1"]

    assert pretend("announce", "late") == (0, "") and pretend("kill", "late") == (1, "")
    assert entry("late")["state"] == "announced"

    with subprocess.Popen(["pretend", "run", "r", "sleep", "1000"]) as program:
        wait_until(lambda: entry("r"))
        refused = pretend("kill", "r")
        program.terminate()

    assert refused == (1, "") and program.returncode == -15


def is_silent(client):
    return select.select([client.socket], [], [], 0.1)[0] == []


@contextlib.contextmanager
def stopped(keeper, then=signal.SIGCONT):
    os.kill(keeper, signal.SIGSTOP)
    try:
        yield
    finally:
        os.kill(keeper, then)  # This fails if a `kill` has ended the keeper.


@case()
def only_that_process_is_signaled():
    spawn("a", "sleep 100 & echo $!; wait", start_new_session=True)
    wait_until(lambda: printed("a"))
    child = os.pidfd_open(int(printed("a")[0]))
    assert pretend("kill", "a") == (0, "")
    assert select.select([child], [], [], 0.1)[0] == []
    signal.pidfd_send_signal(child, signal.SIGKILL)


@case()
def a_program_that_left_is_not_signaled():
    spawn("a", "pretend leave; echo $$; exec sleep 100")
    wait_until(lambda: printed("a"))
    first = os.pidfd_open(int(printed("a")[0]))
    assert pretend("kill", "a") == (0, "")
    assert spawn("a", "exec sleep 100") == 0 and pretend("kill", "a") == (0, "")
    assert select.select([first], [], [], 0.1)[0] == []
    signal.pidfd_send_signal(first, signal.SIGKILL)


@case()
def a_killed_script_is_dead_before_its_sleep_ends():
    for _ in range(30):
        spawn("a", "pretend sleep 1d 2> /dev/null; echo woke")
        assert pretend("settle") == (0, day(1)) and pretend("kill", "a") == (0, "")
        assert printed("a") == []


@case([signal.SIGCONT, signal.SIGKILL])
def the_clock_and_the_kills_wait_for_a_slow_keeper(then):
    spawn("kid", "exec pretend sleep 10d")
    spawn("parent", "pretend wait kid; pretend now")
    assert pretend("step", "1d") == (0, day(2))
    pid, impatient, second = entry("kid")["pid"], Client(), Client()
    with stopped(parent_of(pid), then):
        with until_dead(pid):
            impatient.write("kill kid")

        assert pretend("step", "20d", "--timeout", "100ms") == (3, "")
        second.write("kill kid")
        assert is_silent(impatient) and is_silent(second)
        impatient.close()

    assert second.read() == f"ok {day(2)}" and pretend("settle") == (0, day(22))
    assert printed("parent") == ["left", day(2)]


@case()
def a_program_without_a_keeper_can_be_killed():
    spawn("kid", "exec sleep 100")
    pid = entry("kid")["pid"]
    program = os.pidfd_open(pid)
    kill(parent_of(pid))
    assert pretend("kill", "kid") == (0, "") and select.select([program], [], [], 0)[0]
    assert pretend("settle") == (0, day(1)) and pretend("wait", "kid") == (0, "left")


@case([False, True])
def a_program_that_died_first_has_still_failed(is_daemon_late, server):
    spawn("kid", "exec sleep 100")
    tester, pid = Client(), entry("kid")["pid"]
    tester.tell("now")
    with stopped(parent_of(pid)):
        with server.paused() if is_daemon_late else contextlib.nullcontext():
            tester.socket.sendall(b"kill ")
            kill(pid)
            tester.write("kid")

        assert is_silent(tester)

    assert tester.read() == f"ok {day(1)}" and pretend("kill", "kid") == (0, "")
    assert pretend("settle") == (4, day(1)) and pretend("wait", "kid") == (4, "killed 9")


@case()
def of_two_that_kill_each_other_exactly_one_survives(server):
    clients = {}
    for name in "ab":
        spawn(name, "exec sleep 100")
        clients[name] = Client()
        clients[name].tell(f"as {name}")

    with server.paused():
        clients["a"].write("kill b")
        clients["b"].write("kill a")

    winners = [name for name, client in clients.items() if client.read() == f"ok {day(1)}"]
    assert len(winners) == 1 and Client().status()["held_by"] == winners
    assert pretend("kill", winners[0]) == (0, "") and pretend("settle") == (0, day(1))


@case()
def many_kill_one_program_as_the_clock_runs():
    def kill_and_look(pid):
        return pretend("kill", "a"), os.path.exists(f"/proc/{pid}")

    assert pretend("resume") == (0, "")
    with concurrent.futures.ThreadPoolExecutor(8) as pool:
        for _ in range(10):
            spawn("a", "while pretend sleep 1m; do true; done")
            assert set(pool.map(kill_and_look, [entry("a")["pid"]] * 8)) == {((0, ""), False)}
            assert pretend("settle")[0] == 0 and pretend("wait", "a") == (0, "left")


run_cases(is_clock_stopped=True)
