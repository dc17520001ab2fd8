#!/usr/bin/env python3
"""A shortage of memory costs the built daemon no message and no participant, and it misses no exit.

Give two numbers to try that range of seeds.
"""
import contextlib
import random
import time

from filling import FULL, FULL_COMPLAINT, detached_names, expect_only, fill_inbox, long_text
from filling import receive, receive_all, sleepers
from harness import Client, case, ok_at, run_cases, seeds
from programs import busy_program, day, idle_processes, pretend


@case()
def programs_that_have_ended_let_the_clock_go():
    with busy_program("reader"):
        fill_inbox(Client(), "reader")
        with sleepers(1300, pause=0.003) as complaints:
            assert complaints() == {FULL_COMPLAINT}, complaints()

    expect_only()
    assert pretend("step", "2d", "--timeout", "2s") == (0, day(3))


@case()
def a_receive_prints_the_oldest_message_or_leaves_it():
    with busy_program("reader"):
        count = fill_inbox(Client(), "reader")
        with sleepers(800, pause=0.003):
            tries = [receive() for _ in range(5)]

        assert all(code == 0 or (code, output) == (1, "") for code, output in tries)
        time.sleep(2)
        helper = Client()
        helper.tell("as reader")
        texts = [output[2:-1] for code, output in tries if code == 0] + receive_all(helper)
        assert len(texts) == count, f"{count - len(texts)} were lost"
        assert texts == [long_text(number) for number in range(count)]


@case(is_clock_stopped=False)
def those_whose_connections_are_closed_for_room_go_on_holding_the_clock():
    sender, reader = Client("sender"), Client("reader")
    crowd = {f"p{number:03}": Client(f"p{number:03}") for number in range(200)}
    fill_inbox(sender, "reader")

    # Each is partway through a long request, and there's no room for them all.
    for client in crowd.values():
        client.socket.sendall(f"send reader {long_text(0)}".encode())

    def is_answered(client):
        try:
            return client.ask("") != "" and client.ask("now") == ok_at(0)
        except ConnectionError:
            return False

    time.sleep(1)
    cut_off = [name for name, client in crowd.items() if not is_answered(client)]
    assert cut_off, "memory never ran short"
    assert Client().status()["held_by"] == [*crowd, "reader", "sender"]

    # One that was cut off can come back.
    again = Client()
    again.tell(f"as {cut_off[0]}")
    again.tell("leave")


class Trial:
    """Each load is a method, which takes up memory until `loads` is closed."""

    def __init__(self, rng, megabytes):
        self.rng, self.megabytes = rng, megabytes
        self.loads = contextlib.ExitStack()
        self.tester = Client()
        self.unwatched = []
        self.may_cut_off = False
        self.helpers = [Client() for _ in range(31)]  # One outlasts all the tries.
        self.sent, self.received = [], []

    def draw_count(self, most_per_megabyte):
        return int(self.megabytes * most_per_megabyte * self.rng.choice([0.2, 0.6, 1, 1]))

    def is_accepted(self, client, request):
        reply = client.ask_whole(request)
        assert reply in [ok_at(0), FULL], f"{request[:20]}: {reply}"
        return reply == ok_at(0)

    def connect(self):
        return self.loads.enter_context(contextlib.closing(Client()))

    def mail(self):
        for _ in range(self.draw_count(17)):
            text = long_text(len(self.sent))
            if not self.is_accepted(self.tester, f"send reader {text}"):
                return
            self.sent.append(text)

    def read_some_mail(self):
        """Tries by commands, and by connections that were made while there was room."""
        for _ in range(min(6, len(self.sent) - len(self.received))):
            if self.rng.randrange(3) == 0:
                code, output = receive()
                assert code == 0 or (code, output) == (1, ""), (code, output[:80])
                self.received += [output[2:-1]] if code == 0 else []
            elif line := self.helpers[-1].ask_whole("receive"):
                self.received.append(line.split(" ", 3)[3])
            else:
                assert self.may_cut_off, "a reader was cut off"
                self.helpers.pop()

    def sleepers(self):
        complaints = self.loads.enter_context(sleepers(self.draw_count(20)))
        assert complaints() <= {FULL_COMPLAINT}, complaints()

    def joined_names(self):
        names = detached_names(self.draw_count(1000), width=self.rng.choice([100, 199]))
        _, reply = self.loads.enter_context(names)
        assert reply in [ok_at(0), FULL], reply

    def watched_children(self):
        for number in range(self.draw_count(120)):
            [child] = self.loads.enter_context(idle_processes(1))
            if not self.is_accepted(self.tester, f"announce c{number}"):
                return
            if not self.is_accepted(self.tester, f"watch c{number} {child.pid}"):
                return self.unwatched.append(f"c{number}")

    def idle_connections(self):
        for client in [self.connect() for _ in range(self.draw_count(25))]:
            self.is_accepted(client, "now")

    def unfinished_requests(self):
        """This is the only load that may cost anyone a connection."""
        self.may_cut_off = True
        clients = [self.connect() for _ in range(self.draw_count(10))]
        for size in [5000, 55_000]:  # They all begin while there's room, and then grow.
            for client in clients:
                with contextlib.suppress(ConnectionError):
                    client.socket.sendall(b" " * size)

            time.sleep(0.1)

    def run(self):
        loads = [
            self.mail, self.sleepers, self.joined_names, self.watched_children, self.idle_connections
        ]
        self.rng.shuffle(loads)
        loads = loads[self.rng.randrange(3) :]
        if self.rng.randrange(2):
            loads.append(self.unfinished_requests)

        with busy_program("reader"):
            for helper in self.helpers:
                helper.tell("as reader")

            with self.loads:
                for load in loads:
                    print(f"  {load.__name__}", flush=True)
                    load()
                    self.read_some_mail()
                    assert self.may_cut_off or self.tester.ask("now") == ok_at(0)

            for name in self.unwatched:
                self.helpers[0].tell(f"lost {name}")

            # Every message that was accepted is read once, in order.
            self.received += receive_all(self.helpers[0])
            assert len(self.received) == len(self.sent), (len(self.received), len(self.sent))
            assert self.received == self.sent

        # Whoever's process has ended has gone.
        expect_only()
        assert pretend("step", "2d", "--timeout", "10s") == (0, day(3))

        # Everyone is served again.
        for command in ["announce x", f"send x {long_text(0)}", "run y true", "spawn z true"]:
            assert pretend(*command.split(" ", 2)) == (0, ""), command[:10]


# With 116, what departed names, connections and watches leave behind all adds up.
@case(seeds([*range(8), 116]))
def nothing_is_lost_under_a_drawn_mix_of_loads(seed, server):
    rng = random.Random(seed)
    megabytes = rng.choice([16, 16, 24, 32])
    print(f"  in {megabytes} MB", flush=True)
    server.restart(max_memory=f"{megabytes}M")
    Trial(rng, megabytes).run()


run_cases(is_clock_stopped=True, max_memory="64M", is_quiet=True)
