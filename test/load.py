#!/usr/bin/env python3
"""Many participants, and the largest messages, through the built daemon."""
import subprocess

from harness import PROGRAM, Client, case, ok_at, run_cases


@case()
def a_thousand_sleepers_take_turns_for_thirty_days():
    clients = [Client(f"p{number:04}") for number in range(1000)]
    for client in reversed(clients):
        client.write("sleep 1d")

    # Anyone who woke out of turn would hold the clock, and this would hang.
    for day in range(2, 32):
        for client in clients:
            assert client.read() == f"ok 2027-01-{day:02}T00:00:00.000Z"
            client.write("sleep 1d")

    assert len(Client().status()["participants"]) == 1000


@case()
def a_sleeper_gets_a_backlog_of_the_largest_messages():
    sender, reader = Client("sender"), Client("reader")
    reader.write("sleep 1h")
    room = 65536 - len("send reader ")
    texts = [f"{number} ".ljust(room, "x") for number in range(2000)]
    for text in texts:
        sender.tell(f"send reader {text}")

    assert sender.ask("send reader " + "x" * (room + 1)).startswith("error too_long ")
    sender.close()
    assert reader.read() == ok_at(1)
    for text in texts:
        assert reader.ask("receive") == f"message 2027-01-01T01:00:00.000Z sender {text}"

    assert reader.ask("receive 1h") == ok_at(2)


@case()
def one_participant_wakes_every_minute_for_thirty_days():
    client = Client("poller")
    for _ in range(30 * 24 * 60):
        client.tell("sleep 1m")

    assert client.ask("now") == "ok 2027-01-31T00:00:00.000Z"


@case()
def a_thousand_wait_in_a_chain():
    clients = [Client(f"p{number:04}") for number in range(1000)]
    for number, client in enumerate(clients[:-1]):
        client.write(f"wait p{number + 1:04}")

    assert clients[-1].ask("sleep 1h") == ok_at(1)
    clients[-1].close()
    for client in reversed(clients[:-1]):
        assert client.read() == "ended 2027-01-01T01:00:00.000Z left"
        client.close()


@case()
def hundreds_of_spawned_programs_fail():
    tester, names = Client(), [f"p{number:03}" for number in range(200)]
    tester.tell("stop")
    for name in reversed(names):
        script = '"$0" sleep 1h; exit 1'
        subprocess.run([PROGRAM, "spawn", name, "sh", "-c", script, PROGRAM], check=True)

    assert tester.ask("step 2h") == "failed 2027-01-01T02:00:00.000Z 200"
    assert tester.status()["failures"] == [
        {"name": name, "at": "2027-01-01T01:00:00.000Z", "outcome": "exited 1"} for name in names
    ]
    for name in names:
        assert tester.ask(f"wait {name}") == "ended 2027-01-01T02:00:00.000Z exited 1"

    assert tester.ask("settle") == ok_at(2)


@case()
def hundreds_of_spawned_programs_are_killed_at_once():
    killers = {f"{number:0200}": Client() for number in range(200)}
    for name in killers:
        subprocess.run([PROGRAM, "spawn", name, "sleep", "100"], check=True)

    for name, killer in killers.items():
        killer.write(f"kill {name}")

    assert {killer.read() for killer in killers.values()} == {ok_at(0)}
    assert Client().ask("step 1h") == ok_at(1)


run_cases()
