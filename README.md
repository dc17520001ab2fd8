# Shared Pretend Clock

`pretend` gives cooperating test processes one artificial clock. They ask its daemon for the time,
sleep and exchange messages through a Unix socket. When every participant is waiting, the clock
jumps to the next wake-up, so a month of reminders passes in a second or so. It runs on Linux.

## Try it

    stet release -o out/pretend
    export PATH="$PWD/out:$PATH"
    demo/month.sh

The demo runs thirty days of a meditation app's welcome messages, in four processes. By hand:

    export PRETEND_CLOCK="$(mktemp -d)/clock.sock"
    pretend serve --start 2027-01-01 --stopped &
    daemon=$!

    pretend spawn reminder sh -c 'pretend sleep 30d; echo "It is $(pretend now)"'

    pretend step 2027-01-15    # goes to that date, and stops there
    pretend status             # reminder: asleep until 2027-01-31T00:00:00.000Z
    pretend step               # It is 2027-01-31T00:00:00.000Z
    pretend wait reminder      # exited 0
    kill $daemon

Spawn or announce every program before you let the clock run, or a quick one may sleep through a
month before a slow one has joined. Start with `--stopped` to leave time for that.

## Commands

`PRETEND_CLOCK` is the socket's path. Make it absolute if your programs change folder.
`PRETEND_NAME` is the participant that a command speaks for, and `run` and `spawn` set it. WHEN is a
length (`90s`, `1d12h`), a date (`2027-01-31`, at midnight UTC) or a time in RFC 3339. A day is 24
hours, and `1y` is 365 days, even in a leap year.

| Command | What it does |
|-|-|
| `serve [--start TIME] [--stopped]` | Runs the daemon. The clock starts at the real time unless you give one. |
| `run NAME PROGRAM…` | Runs a program as a participant, until it ends. |
| `spawn NAME PROGRAM…` | Starts one in the background, and has the daemon note how it ends. |
| `kill NAME` | Ends a spawned program with SIGKILL, and returns once it has gone. |
| `now` | Prints the time. |
| `sleep WHEN` | Sleeps until then. |
| `send NAME TEXT` | Sends one line, even one that looks like an option. A tester may send too, and is shown as `-`. |
| `receive [WHEN]` | Waits for a message, until then at most, and prints `SENDER TEXT`. |
| `wait NAME [WHEN]` | Waits for that name to go, until then at most, and prints its outcome. |
| `announce NAME` | Holds the clock until a child of that name joins or is reported lost. |
| `watch NAME PID` | Has the daemon report that child lost if the process ends before it joins. |
| `lost NAME` | Reports the child lost. |
| `leave` | Stops being a participant. |
| `stop [WHEN]` | Stops the clock now, or lets it run no further than then. |
| `step [WHEN]` | Goes to the next wake-up, or to then, stops there, settles and prints the time. |
| `settle` | Waits until nobody holds the clock and it can go no further, and prints the time. |
| `resume` | Lets the clock run freely. |
| `status [--json]` | Shows who holds the clock, with their pids and for how long, what the others wait for, and any unheard failures. |

`step`, `settle` and `wait` take `--timeout 30s`, in real time, and then print the status if they
give up. The exit code is 1 if the daemon refuses or can't be reached, 2 for a bad argument, 3 if
`receive`, `wait`, `step` or `settle` runs out of time, and 4 if a program didn't end well (see
below). `run` exits as its program does.

Each `stop`, `step` or `resume` replaces the one before. So **a `step` that another tester cuts
short still succeeds,** and prints the time at which the clock came to rest.

A participant is *busy*, and holds the clock, whenever it isn't in `sleep`, `receive` or `wait`. So
a parent that waits for a sleeping child in any other way, as by the shell's `wait`, waits for ever.
Use `pretend wait`. A thread or a background job that uses the clock needs a name of its own.

Ties go in *rounds*. A round is all the waits that are due when it begins, and they end one at a
time, in order of name. A wait for the present time, such as `sleep 0s` or `receive 0s`, goes in the
next round, so a program that polls lets everyone else who's due have a turn. But the time moves
only when no round is left, so a program that polls for something that only comes later keeps it
still for ever. The cure is a deadline above zero, as in `receive 1m`.

## Children and failures

A tester or a busy participant may `spawn`. The name holds the clock by the time that returns, and
if `announce` would be refused, nothing starts. The program runs as under `run`, but with no input.
It shares the caller's output, so `$(pretend spawn …)` lasts as long as the program does.

**A crash is noticed only under `spawn`.** A program that's under `run`, or that joined by itself,
has simply `left`, however it ended. **A spawned program's failure after `leave` is never
heard** either, since it has `left` by then. So don't call `leave` from a script's exit trap.

| Outcome | When | `wait` exits with | Is it a failure? |
|-|-|-|-|
| `exited 0` | A spawned program succeeded. | 0 | no |
| `exited CODE` | It didn't. The code is 126 or 127 if it couldn't start. | 4 | yes |
| `killed SIGNAL` | A signal ended it, such as `killed 11`, and not `pretend kill`. | 4 | yes |
| `unknown` | It ended, and its parent, `pretend-keeper`, couldn't say how. | 4 | yes |
| `lost` | An announced child was reported lost. | 4 | no |
| `left` | The name went in any other way, as by `leave` or `kill`. | 0 | no |

An outcome is remembered until its name is taken again, so a `wait` may come late, or twice. Beyond
the latest 10,000 it may be forgotten, unless it's an unheard failure.

A participant's `wait` doesn't hold the clock, and no message ends it. It wakes at the very time
that the name went, in the next round, or else at WHEN, and then prints nothing and exits with 3. A
tester's neither holds nor moves the clock, takes no WHEN, and is answered as soon as the name goes.

A failure is *unheard* until some `wait` has been answered with it. Meanwhile its name can't be
taken, and the status lists it. `step` and `settle` go as far as usual and print the time, but then
print the status on standard error and exit with 4:

    pretend spawn coach sh -c 'pretend sleep 11d; kill -SEGV $$'
    pretend step 30d      # coach: failed at 2027-01-12T00:00:00.000Z, killed 11
    pretend wait coach    # killed 11
    pretend settle        # exits with 0 again

To try an outage or clear up, a tester or a busy participant may `kill` a spawned program, whether
that's busy or waiting. It has then `left`, so its name can be spawned again at once. Only that one
process is signaled, and whatever it started carries on. If a script was in a command such as
`pretend sleep`, that command fails with `the participant has left`.

Once a program under `run` or `spawn` has gone, a command that inherited its name acts as if nobody
had that name, whoever has it now, even under a new daemon. So its `sleep` fails with `nobody has
that name`, while `now` still works. That rests on a second variable, `PRETEND_AS`, so pass it on
wherever you pass on `PRETEND_NAME`. **There's no such protection** if you drop it, set
`PRETEND_NAME` by hand to someone else's name, or send a plain `as NAME`. Those speak for whoever
has the name.

`kill` also succeeds if the name has already gone, and then signals nothing. A program that failed
first has still failed, until a `wait` hears it. `kill` is refused for one's own name, for one
that's neither present nor remembered, and for one that's present but wasn't spawned.

## The protocol

A program can use the socket itself. It sends a line and reads a line, and has to keep both
directions open until the reply comes. Each process should open its own connection.

```python
import os, socket

connection = socket.socket(socket.AF_UNIX)
connection.connect(os.environ["PRETEND_CLOCK"])
replies = connection.makefile()

def ask(request):
    connection.sendall(f"{request}\n".encode())
    return replies.readline().removesuffix("\n")

ask("join scheduler")
print(ask("sleep 1d"))  # such as: ok 2027-01-02T00:00:00.000Z
```

A program under `run` or `spawn` has already joined. In place of the `join`, it sends this, which is
refused with `error unknown_name` once that program has gone:

```python
ask(f"as {os.environ['PRETEND_AS']}")  # such as: as mailer 5207716334960102811
```

`PRETEND_AS` holds the name and a *stamp*, which is a random number from 0 to 2^63 − 1 that tells
this holder of the name from any other.

The requests are the commands from `kill` to `status`, without options, and these:

| Request | What it does |
|-|-|
| `join NAME [STAMP]` | Becomes a participant, until `leave`, or until the connection or its process ends. |
| `as NAME [STAMP]` | Speaks for whoever has that name. With a stamp, it has to be the one that took the name with that stamp. |
| `detach` | Lets the participant outlast this connection, until its process ends. |

The `spawn` command uses two more, `spawn` and `report`, which are for its own processes only.

| Reply | When |
|-|-|
| `ok NOW` | The request is done. After `receive` or `wait`, the deadline came first. |
| `message NOW SENDER TEXT` | After `receive`. |
| `ended NOW OUTCOME` | After `wait`. |
| `failed NOW COUNT` | After `step` or `settle`, in place of `ok`, if that many failures are unheard. |
| `status NOW JSON` | After `status`. If there's no room for all of it, the reply is `error full`. |
| `error CODE EXPLANATION` | Nothing was done. src/refusal.stet lists the codes. |

In the status's JSON, a participant in `wait` has `"state":"waiting"` and `"for":"NAME"`. If any
failures are unheard, `failures` lists them by name, each with its `name`, `at` and `outcome`.

## Limits

A message is handed over once at most, since readers don't confirm. So it's lost if its `receive`
dies while the reply is on its way, or can't print it. In the same way, a failure counts as heard
even if its `wait` dies just then, or is cut off. Another `wait` still prints the outcome.

There's no fixed limit on names, but the daemon's hard limit on descriptors sets two:

| Hard limit (`ulimit -Hn`) | Connections | Connections and watched processes together |
|-|-|-|
| 1,024 | 448 | about 1,010 |
| 4,096 | 1,984 | about 4,080 |
| N | N / 2 − 64 | about N − 12 |

A participant that joins through the socket keeps a connection, and one under `run` or `spawn` has
one while it waits or runs a command. So 448 participants fit under 1,024, or one fewer for each
tester who's connected. The daemon also watches each process that has joined, and each child that
`watch` names. Those 448, each in its own process, leave room for about 115 watched children.

- Past the limit on connections, a new one is told `error full` and closed. A command prints
  `the daemon is short of memory or descriptors`, and exits with 1. Nobody is dropped to make room.
  A spawned program's keeper needs a connection to say how it ended, and gives up after 5 s.
- When watched processes use up the rest, the daemon logs `can't watch process PID yet`, and may
  notice an end late. `run`, `spawn` and `watch` fail with `the daemon can't see that process`,
  `kill` fails with `the daemon can't signal that process`, and a new connection may have to wait
  until a descriptor is free.

To allow more, raise the hard limit before you start the daemon, to twice the participants, plus the
watched children, plus 128. That takes `ulimit -Hn 4096` as root, `nofile` in limits.conf,
`LimitNOFILE=` in systemd or `--ulimit nofile=` in Docker. The daemon raises its own soft limit.

The daemon's memory limit is the machine's or the container's, unless you set one as in
`STET_MEMORY=64M`. It allows a connection for each 40 KB, and a watched process for each 10 KB,
which is about 1,600 and 6,500 in 64 MB. Past those, and as memory fills, it refuses as `full`:

| Share of the limit in use | What's refused |
|-|-|
| 70% | `send`, `announce` and `spawn` |
| 75% | `join` and `run`, and a `watch` of a process that isn't watched yet |
| 80%, with the reply | `status` |
| 82% | A new connection, and so any command |
| 87%, less 2 MB | A request of over 4 KB |

For the 70%, 75% and 82%, each open connection counts as 8 KB more than it's using, and tables and
inboxes need room to grow. So 64 MB holds 120,000 to 150,000 short names, or about 650 of the
largest messages. Those who are connected are never refused a `sleep`, `wait`, `receive`, `leave`,
`kill` or `lost` for want of memory.

Reading messages, hearing failures and names going all make room. An inbox or a table gives back its
spare slots whenever half of what it held has gone. The daemon does keep about 8 KB for each
connection and 2 KB for each watched process that it ever had at once, and uses that for later ones.

If many clients stop partway through long requests, or don't read their replies, memory can still
run out. The daemon then closes some connections, but their participants stay. A message that it
hadn't finished writing goes back to the front of its inbox, so ignore a reply with no newline.

## What's proved

The proofs cover the hub, src/hub.stet, and the timeline and the waits inside it. The hub takes each
request, hang-up, process exit and unwritten message, and says which replies to send. The rules
below hold for any order of those, with two gaps:

- The hub takes the word of a plain `as NAME` for which participant it speaks for. So a process that
  sends one can sleep or receive for a program that's still working, and the time may then move.
- When memory is short, the daemon may refuse a valid request as `full` before the hub sees it.

These are proved:

- The time never goes backward. It stands still while a participant is busy, until that one sleeps,
  waits or goes, and while a child is announced, until it joins or is reported lost. Asking to wait
  until a time that has passed doesn't free the clock.
- A busy participant's `sleep`, `receive` or `wait` is accepted, unless its time has passed or is
  after the year 9999, or the `wait` is for itself or for a name that's neither present nor
  remembered. Each waiting participant has a connection that's owed a reply.
- A wait ends at exactly its time, and the connection that began it is told that time. It ends
  sooner only if a `receive` gets a message, the name that a `wait` is for goes, that connection
  closes, or the participant is killed or goes.
- A participant in `wait` wakes at the very time that the name went, and is told an outcome. If the
  name had already gone, it wakes with no time passing. If its deadline comes first, it's told no
  outcome. No tester is left waiting for a name that has gone.
- Once the hub hears that a spawned program has ended, the time stands still until its keeper, the
  `pretend-keeper` process, reports how or ends too. Nobody can speak for the name meanwhile. With
  no report, the outcome is `unknown`, unless a `kill` had signaled the program.
- A valid `kill` of a name that has gone is answered at once. If the name is present, and the
  signal isn't refused by the system, the `kill` is answered when the name goes and no sooner. The
  time stands still meanwhile, and nobody can speak for the program.
- Any failure that a keeper reports counts as one, except a SIGKILL after a `kill` signaled that
  program. It's only tested that a death by `kill` is no failure.
- A failure is unheard until a `wait` is answered with that outcome, and its name can't be taken
  meanwhile.
- Ties wake one at a time, in rounds, and by name within each. A round begins only when nobody holds
  the clock and none of the last one's waits is left, and has exactly the waits that are due then.
  No wait joins it later, and none loses its place until it ends. So nobody who's due is passed over
  for a wait that began after their round did.
- A message from a tester or a busy participant, to anyone who's joined or announced, goes at once
  to a connection that's waiting for it, or else to the back of the inbox. `receive` takes the
  oldest. One that the daemon hands back, because it couldn't write it, is the next that its reader
  gets. Nothing else adds or drops one, until its recipient leaves or is lost.
- A valid `join`, `announce`, `spawn`, `leave`, `lost`, `stop`, `step` or `resume` takes effect.
- The clock never passes a stop, and only `stop`, `step` and `resume` change one.
- The clock never stalls: if everyone is waiting, the next sleeper wakes, unless a stop comes first.
  A plain `step` goes to the next wake-up, if there is one, and stops there.
- `step` and `settle` are told the time as soon as nobody holds the clock and it can go no further.
  The reply is `ok` if no failure is unheard, and otherwise `failed`, with their number.
- Each request gets exactly one reply, or is still owed it, until its connection closes. This
  assumes that a connection's next request isn't taken until then.
- A connection can't swap its participant. It *owns* one only after a valid `join`.
- An `as` with a stamp speaks only for a participant that gave that stamp when it took its name. It's
  only tested that `run` and `spawn` draw a new stamp each time, and that commands send it.
- A participant leaves when the hub hears that its owner hung up or its process ended, though a
  spawned one first waits for its keeper. Each has an owner or a process to watch, unless the daemon
  itself had to close the owner's connection.
- A connection that the daemon closes makes nobody leave, and whoever held the clock still does.
- The hub, the timeline and the waits never panic, short of running out of memory.

Outside the hub, it's proved that `kill`'s signal is SIGKILL, and is sent only for a valid `kill`.
It goes to the process that the hub has for that spawned name, and never once the hub has heard that
this ended. A `kill` whose signal was sent isn't refused. The daemon has no code to send any other
signal, but the proofs don't rule that out.

The proofs stop there. These are only tested:

| What | How |
|-|-|
| Which refusal a bad request gets, that `as` and `detach` are accepted, `now`, `status` and the log | src/hub.tests compares every kind of request, and the whole status, with a plain model. |
| That the order of waking doesn't depend on which busy program asked first | src/timeline.tests plays drawn programs in two orders. |
| Nor on whether a `wait` came just before or just after its name went | src/hub.tests does the same with waits and leaves. |
| That a tester's `wait` is accepted, and lasts until the name goes | The model in src/hub.tests, and src/daemon.tests. |
| That a `wait` is told the right outcome, that this frees a failure's name, and how long outcomes are remembered | The model in src/hub.tests, src/outcomes.tests, and test/memory_outcomes.py with the memory full. |
| Starting a spawned program, learning how it ended, and that no `step` overtakes its death | test/spawn.py, with real programs and keepers that are stopped or killed. |
| That a command acts as if nobody had the name that it inherited, once that program has gone | test/inherited_names.py, which tries each way to go with each kind of successor. |
| That a killed program is dead when `kill` returns, and that it has `left`, so its name is free | test/kill.py, with real programs, slow keepers and kills that race, and the model in src/hub.tests. |
| Reading requests one at a time, writing each reply to its socket, noticing hang-ups and who caused them, and the commands | src/protocol.tests, and the whole program on a simulated machine in src/daemon.tests and src/main.tests. |
| Finding a process and noticing its end, `run`, and a shutdown's races | src/processes.tests on a fake machine, and scripts in test/ with real processes. |
| That the hub hears of a killed wait before whatever came after it, and that a shutdown ends no wait | test/overtaking.py, which tries each way to kill with each thing that may come next. |
| That a `status` is whole or refused as `full`, and harms nobody either way | test/memory_status.py, with 64 MB filled in many ways. |
| That a shortage of memory loses no message, keeps nobody whose process has ended, and is refused as `full` | test/memory_refusals.py, and test/memory_nothing_lost.py with drawn loads and limits. Those seldom get a reader cut off, so src/daemon.tests checks which messages are handed back. |
| That the room comes back | test/memory_given_back.py, with drawn ways to fill the daemon and empty it. |
| The demo, a thousand participants, the largest messages, and running short of descriptors or memory | Scripts in test/. |

A peer in another PID namespace has been tried only on the fake machine. One check is left to run
time in the daemon's shared state: that its 64-bit count of connections doesn't overflow.
