#!/usr/bin/env python3
"""The built daemon gets its memory back once what filled it has gone.

Give two numbers to try that range of seeds.
"""
import random

from filling import announce, ask_all, fill_inbox, report_lost, spawn_and_fail
from harness import Client, case, ok_at, run_cases, seeds
from programs import day, pretend


@case()
def messages_that_were_read_give_their_room_back():
    clients = []
    for name in (f"m{number}" for number in range(20)):
        clients.append(Client(name))
        assert set(ask_all(clients[-1], [f"send {name} hi"] * 70_000)) == {ok_at(0)}, name
        assert set(ask_all(clients[-1], ["receive"] * 70_000)) == {f"message {day(1)} {name} hi"}


@case()
def names_that_have_gone_give_their_room_back():
    tester = Client()
    report_lost(tester, announce(tester, 1, prefix="c"))
    assert pretend("announce", "x") == pretend("send", "x", "hi") == (0, "")
    assert pretend("spawn", "a", "true") == (0, "")
    assert len(announce(tester, 1, prefix="d")) >= 100_000


def send_until_full(client, names, text):
    """Returns how many each was sent."""
    counts = dict.fromkeys(names, 0)
    while True:
        batch = [names[number % len(names)] for number in range(200)]
        replies = ask_all(client, [f"send {name} {text}" for name in batch])
        for name, reply in zip(batch, replies):
            counts[name] += reply == ok_at(0)
        if set(replies) != {ok_at(0)}:
            return counts


def mail_is_read(rng, tester, few):
    readers = {f"r{number}": Client(f"r{number}") for number in range(rng.choice([1, 3, 50]))}
    counts = send_until_full(tester, list(readers), "x" * rng.choice([0, 20, 300]))
    for name, client in readers.items():
        replies = ask_all(client, ["receive"] * (counts[name] - few // len(readers)))
        assert all(reply.startswith("message ") for reply in replies)
        client.tell("detach")  # It stays.


def children_are_lost(rng, tester, few):
    names = announce(tester, rng.choice([6, 30, 199]), prefix="c")
    if rng.randrange(2):
        rng.shuffle(names)

    report_lost(tester, names[few:])


def failures_are_heard(rng, tester, few):
    width, failed = rng.choice([6, 30, 199]), []
    for start in range(0, 1_000_000, 5000):
        names = [f"f{number:0{width}}" for number in range(start, start + 5000)]
        names = spawn_and_fail(tester, names, "exited 1")
        failed += names
        if len(names) < 100:
            break

    if rng.randrange(2):
        rng.shuffle(failed)

    replies = ask_all(tester, [f"wait {name}" for name in failed[few:]])
    assert all(reply.endswith(" exited 1") for reply in replies)


def room_for_mail(tester):
    tester.tell("announce probe")
    count = fill_inbox(Client(), "probe")
    tester.tell("lost probe")
    return count


@case(seeds(range(9)), max_memory="32M")
def the_room_is_back_once_all_but_a_few_of_a_drawn_load_have_gone(seed):
    load = [mail_is_read, children_are_lost, failures_are_heard][seed % 3]
    few = [0, 1, 50][seed // 3 % 3]
    tester = Client()
    before = room_for_mail(tester)
    load(random.Random(seed), tester, few)
    after = room_for_mail(tester)
    print(f"  {load.__name__}: room for {after} of {before}", flush=True)

    # The rest is for connections and remembered outcomes. Each of the few that are left may also
    # keep a block of memory in use, which is about the size of one of these messages.
    assert after >= before * 0.8 - few


run_cases(is_clock_stopped=True, max_memory="64M", is_quiet=True)
