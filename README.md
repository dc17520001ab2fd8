# Shared Pretend Clock

`pretend` gives the programs in a test one artificial clock, so that a month of reminders passes in
a second or so. The programs ask its daemon for the time, sleep and exchange messages through a Unix
socket. When all of them are waiting, the clock jumps to the next wake-up. You can stop it at a
date, step it forward, and see who is holding it still. It runs on Linux.

## Try it

Build the program, and put it on your path:

    stet release -o out/pretend
    export PATH="$PWD/out:$PATH"

In this example, a coach sleeps for thirty days and then sends a message, which a mailer prints.

```sh
export PRETEND_CLOCK="$(mktemp -d)/clock.sock"
pretend serve --start 2027-01-01 --stopped > /dev/null &
daemon=$!

pretend spawn mailer sh -c 'message=$(pretend receive); echo "$(pretend now) $message"'
pretend spawn coach sh -c 'pretend sleep 30d; pretend send mailer "Time to breathe"'

pretend step 2027-01-15
pretend step 30d
pretend wait mailer
kill $daemon
```

It prints the lines below. Each `step` prints the time at which it stopped, the mailer prints its
line during the second step, and `wait` says how the mailer ended.

```text
2027-01-15T00:00:00.000Z
2027-01-31T00:00:00.000Z coach Time to breathe
2027-02-14T00:00:00.000Z
exited 0
```

For a longer example, run `demo/month.sh`, which sends a meditation app's welcome messages.

## Everyday use

A *participant* is a program that uses the clock under a name, as the coach does. A *tester* is
anyone else who talks to the daemon, such as your test script. A participant is *waiting* while it's
in `sleep`, `receive` or `wait`. At all other times it's *busy*, and holds the clock still.

- Start the daemon with `--stopped`, and spawn every program before you let the clock run. Otherwise
  a quick one may sleep through a month before a slow one has joined. If you start a child in some
  other way, `announce` it first.
- Wait for a child with `pretend wait`. A parent that uses the shell's `wait` stays busy, so its
  sleeping child never wakes.
- Give each thread or background job that uses the clock a name of its own.
- Poll with a deadline above zero, as in `receive 1m`. A loop of `receive 0s` keeps the time still.
- If the clock seems stuck, run `pretend status` to see who is holding it.

### Commands

`PRETEND_CLOCK` is the socket's path. Make it absolute if your programs change folder. `run` and
`spawn` set `PRETEND_NAME` and `PRETEND_AS`, which tell a command whom it speaks for, so pass both
on together. WHEN is a length (`90s`, `1d12h`), a date (`2027-01-31`, at midnight UTC) or a time in
RFC 3339. A day is 24 hours, and `1y` is 365 days, even in a leap year.

| Command | What it does |
|-|-|
| `serve [--start TIME] [--stopped]` | Runs the daemon. The clock starts at the real time unless you give one. |
| `run NAME PROGRAM…` | Runs a program as a participant, until it ends. |
| `spawn NAME PROGRAM…` | Starts one in the background, and has the daemon note how it ends. |
| `kill NAME` | Ends a spawned program with SIGKILL, and returns once it has gone. Whatever it started carries on. |
| `now` | Prints the time. |
| `sleep WHEN` | Sleeps until then. |
| `send NAME TEXT` | Sends one line, even one that looks like an option. |
| `receive [WHEN]` | Waits for a message, until then at most, and prints `SENDER TEXT`. A tester is shown as `-`. |
| `wait NAME [WHEN]` | Waits for that name to go, until then at most, and prints its outcome. |
| `announce NAME` | Holds the clock until a child of that name joins or is reported lost. |
| `watch NAME PID` | Has the daemon report that child lost if the process ends before it joins. |
| `lost NAME` | Reports the child lost. |
| `leave` | Stops being a participant. |
| `stop [WHEN]` | Stops the clock now, or lets it run no further than then. |
| `step [WHEN]` | Goes to the next wake-up, or to then, stops there, settles and prints the time. |
| `settle` | Waits until nobody holds the clock and it can go no further, and prints the time. |
| `resume` | Lets the clock run freely. |
| `status [--json]` | Shows who holds the clock, with their pids and for how long, what the others wait for, and any unheard failures. |

A tester or a busy participant may `send`, `announce`, `spawn` and `kill`. Only a tester may `step`
or `settle`. A tester's `wait` takes no WHEN, and neither holds nor moves the clock. `step`,
`settle` and `wait` take `--timeout 30s`, in real time, and print the status if they give up.

A script under `run` or `spawn` needs a `#!` line. A spawned program has no input, and shares its
caller's output, so `$(pretend spawn …)` lasts as long as the program does.

Each `stop`, `step` or `resume` replaces the one before. So a `step` that another tester cuts short
still succeeds, and prints the time at which the clock came to rest.

`run` exits as its program does. Otherwise a command that fails has one of these codes:

| Exit code | What happened |
|-|-|
| 1 | The daemon refused, or couldn't be reached. |
| 2 | An argument was bad. |
| 3 | `receive`, `wait`, `step` or `settle` ran out of time. |
| 4 | A program didn't end well. |
| 101 | `receive` couldn't print its message, which is then lost. |

### How programs end

`wait` prints one of these outcomes:

| Outcome | When | `wait` exits with | Is it a failure? |
|-|-|-|-|
| `exited 0` | A spawned program succeeded. | 0 | no |
| `exited CODE` | It didn't. The code is 126 or 127 if it couldn't start. | 4 | yes |
| `killed SIGNAL` | A signal ended it, such as `killed 11`, and not `pretend kill`. | 4 | yes |
| `unknown` | It ended, and its keeper couldn't say how. | 4 | yes |
| `lost` | An announced child was reported lost. | 4 | no |
| `left` | The name went in any other way, as by `leave` or `kill`. | 0 | no |

Each spawned program has a *keeper*, a parent process that tells the daemon how it ended. The name
in a keeper's command line is `pretend-keeper`, but `ps -o comm` shows `exe`.

**A crash is noticed only under `spawn`.** Any other participant has simply `left`, however it
ended. So has a spawned program that calls `leave`, so don't call that from a script's exit trap.

A failure is *unheard* until some `wait` has been answered with it. Meanwhile its name can't be
taken. `step` and `settle` go as far as usual and print the time, but then print the status on
standard error and exit with 4:

    pretend spawn coach sh -c 'pretend sleep 11d; kill -SEGV $$'
    pretend step 30d      # coach: failed at 2027-01-12T00:00:00.000Z, killed 11
    pretend wait coach    # killed 11
    pretend settle        # exits with 0 again

### Who wakes first

Ties go in *rounds*. A round is all the waits that are due when it begins, and they end one at a
time, in order of name. A wait for the present time, such as `sleep 0s`, goes in the next round, and
so does a `wait` whose name has gone. The time moves only when no round is left.

## Using the socket

A program can use the socket in place of the commands. It sends a line and reads a line, and has to
keep both directions open until the reply comes. Each process should open its own connection.

```python
import os, socket

connection = socket.socket(socket.AF_UNIX)
connection.connect(os.environ["PRETEND_CLOCK"])
replies = connection.makefile()

def ask(request):
    connection.sendall(f"{request}\n".encode())
    return replies.readline().removesuffix("\n")

ask("join scheduler")
print(ask("sleep 1d"))  # such as: ok 2027-01-02T00:00:00.000Z
```

A program under `run` or `spawn` has already joined, so it sends this in place of the `join`:

```python
ask(f"as {os.environ['PRETEND_AS']}")  # such as: as mailer 5207716334960102811
```

`PRETEND_AS` holds the name and a *stamp*, a random number from 0 to 2^63 − 1 that tells this holder
of the name from any other. Once the program has gone, its stamp gets `error unknown_name`, even
from a new daemon. So a command that it left running fails with `nobody has that name`, and can't
act for the next holder. There's no such protection if you drop `PRETEND_AS`, set `PRETEND_NAME` by
hand to someone else's name, or send a plain `as NAME`.

The requests are the commands from `kill` to `status`, without options, and the three below. The
`spawn` command uses two more, `spawn` and `report`, which are for its own processes only.

| Request | What it does |
|-|-|
| `join NAME [STAMP]` | Becomes a participant, until `leave`, or until the connection or its process ends. |
| `as NAME [STAMP]` | Speaks for whoever has that name. With a stamp, it has to be the one that took the name with that stamp. |
| `detach` | Lets the participant outlast this connection, until its process ends. |

| Reply | When |
|-|-|
| `ok NOW` | The request is done. After `receive` or `wait`, the deadline came first. |
| `message NOW SENDER TEXT` | A `receive` got a message. |
| `ended NOW OUTCOME` | A `wait`'s name has gone. |
| `failed NOW COUNT` | A `step` or a `settle` is done, but that many failures are unheard. |
| `status NOW JSON` | The request was `status`, and there was room for all of it. |
| `error CODE EXPLANATION` | Nothing was done. src/refusal.stet lists the codes. |

In the status's JSON, a participant in `wait` has `"state":"waiting"` and `"for":"NAME"`. If any
failures are unheard, `failures` lists them by name, each with its `name`, `at` and `outcome`.

## Limits

- A name has 1 to 200 ASCII letters, digits, dots, dashes or underscores, and no dash first.
- A request has at most 65,536 bytes.
- Times are in UTC, in the years 0 to 9999. Anything finer than a microsecond is dropped.
- An outcome is remembered until its name is taken again, so a `wait` may come late, or twice.
  Beyond the latest 10,000 it may be forgotten, unless it's an unheard failure.
- A message is handed over once at most, and readers don't confirm. So it's lost, with nothing
  logged, if its `receive` dies while the reply is on its way. In the same way, a failure counts as
  heard even if its `wait` dies or is cut off just then.
- "Once at most" has a gap that nothing rules out, though it's never been seen. If a connection is
  stopped for want of memory just after its message was written, that message could be read twice.

### Descriptors

There's no fixed limit on the number of names, but the daemon's hard limit on descriptors sets two:

| Hard limit (`ulimit -Hn`) | Connections | Connections and watched processes together |
|-|-|-|
| 1,024 | 448 | about 1,010 |
| 4,096 | 1,984 | about 4,080 |
| N | N / 2 − 64 | about N − 12 |

A participant that joins through the socket keeps a connection, and one under `run` or `spawn` has
one while it waits or runs a command. So 448 participants fit under 1,024, or one fewer for each
tester who's connected. The daemon also watches each process that has joined, and each child that
`watch` names. Those 448, each in its own process, leave room for about 115 watched children.

- Past the limit on connections, a new one is told `error full` and closed, and a command prints
  `the daemon is short of memory or descriptors`. Nobody is dropped to make room. A keeper needs a
  connection to say how its program ended, and gives up after 5 s.
- When watched processes use up the rest, the daemon logs `can't watch process PID yet`, and may
  notice an end late. `run`, `spawn` and `watch` fail with `the daemon can't see that process`,
  `kill` fails with `the daemon can't signal that process`, and a new connection may have to wait.

To allow more, raise the hard limit before you start the daemon, to twice the participants, plus the
watched children, plus 128. That takes `ulimit -Hn 4096` as root, `nofile` in limits.conf,
`LimitNOFILE=` in systemd or `--ulimit nofile=` in Docker. The daemon raises its own soft limit.

### Memory

The daemon's memory limit is the machine's or the container's, unless you set one as in
`STET_MEMORY=64M`. It allows a connection for each 40 KB, and a watched process for each 10 KB,
which is about 1,600 and 6,500 in 64 MB. Past those, and as memory fills, it answers `error full`:

| Share of the limit in use | What's refused |
|-|-|
| 70% | `send`, `announce` and `spawn` |
| 75% | `join` and `run`, and a `watch` of a process that isn't watched yet |
| 80%, with the reply | `status` |
| 82% | A new connection, and so any command |
| 87%, less 2 MB | A request of over 4 KB |

For the 70%, 75% and 82%, each open connection counts as 8 KB more than it's using, and tables and
inboxes need room to grow. So 64 MB holds 120,000 to 150,000 short names, or about 650 of the
largest messages. Those who are connected are never refused a `sleep`, `wait`, `receive`, `leave`,
`kill` or `lost` for want of memory.

Room comes back as messages are read, failures are heard and names go. An inbox or a table shrinks
whenever half of what it held has gone. The daemon does keep about 8 KB for each connection and 2 KB
for each watched process that it ever had at once, and uses that for later ones.

If many clients stop partway through long requests, or don't read their replies, memory can still
run out. The daemon then closes some connections, but their participants stay. A message that it
hadn't finished writing goes back to the front of its inbox, so ignore a reply with no newline.

## What's proved

The proofs cover the part of the daemon that makes the decisions, which is src/hub.stet and the code
that it calls. That part is told of each request, hang-up and ended process, and says how the clock
moves and which replies to send. These rules are proved for any order of those events.

**The clock**

- The time never goes backward, and never passes a stop. Only `stop`, `step` and `resume` change a
  stop, and a valid one takes effect.
- The time stands still while a participant is busy, while an announced child has yet to join or be
  reported lost, and while the daemon waits to learn how a spawned program ended.
- If everyone is waiting, the next sleeper wakes, unless a stop comes first. A plain `step` goes to
  the next wake-up, if there is one, and stops there.
- `step` and `settle` are answered as soon as nobody holds the clock and it can go no further. They
  succeed exactly if no failure is unheard.

**Waiting and messages**

- A busy participant's `sleep`, `receive` or `wait` is accepted, unless its time has passed or is
  after the year 9999, or the `wait` is for itself or for a name that's neither present nor
  remembered.
- Each of those ends at exactly its time. It ends sooner only if a `receive` gets a message, a
  `wait`'s name goes, its connection closes, or the participant is killed or goes.
- A participant in `wait` is told an outcome at the very time that the name went, or with no time
  passing if it had already gone. If its deadline comes first, it's told none. No tester is left
  waiting for a name that has gone.
- Ties wake in rounds, as described above. A round begins only when the last one is over and nobody
  holds the clock.
- A message from a tester or a busy participant, to anyone who's joined or announced, goes at once
  to a `receive` that's waiting, or else to the back of the inbox. `receive` takes the oldest, and
  one that the daemon puts back is the next. Nothing else adds or drops one until its reader goes.

**Coming and going**

- A valid `join`, `announce`, `spawn`, `leave` or `lost` takes effect.
- A participant leaves when the daemon hears that its process ended, or that it closed the
  connection that joined without a `detach`. A spawned one first waits for its keeper, and nobody
  can speak for it meanwhile. A connection that the daemon itself closes makes nobody leave.
- Any failure that a keeper reports counts as one, except a SIGKILL after a `kill`. With neither a
  report nor a `kill`, the outcome is `unknown`. A failure stays unheard, and keeps its name from
  others, until a `wait` is answered with that outcome.
- A valid `kill` is answered once its name has gone, and no sooner, unless the system refuses the
  signal. Its signal is SIGKILL, and goes only to the process that's on record for that spawned
  name. A `kill` that's refused signals nothing, and nor does one of a program that's known to have
  ended. The daemon has no code to send any other signal, but the proofs don't rule that out.

**Connections**

- Each request gets exactly one reply, or is still owed it, until its connection closes. This
  assumes that a connection's next request isn't taken until then.
- A connection can't swap its participant for another. An `as` with a stamp speaks only for a
  participant that gave that stamp when it took its name.
- This part of the daemon never panics, short of running out of memory.

The proofs have two gaps. The daemon believes a plain `as NAME`, so a process that sends one can
sleep for a program that's still working, and the time may then move. And when memory is short, even
a valid request may be refused as `full`.

## What's only tested

| What | Where |
|-|-|
| Each bad request gets the right refusal. `as`, `detach` and a tester's `wait` are accepted, and `now`, `status` and the log are right. | src/hub.tests, against a plain model |
| The order of waking doesn't depend on which busy program asked first, or on whether a `wait` came just before or just after its name went. | src/timeline.tests, src/hub.tests |
| A tester's `wait` lasts until its name goes. A `wait` is told the right outcome, which frees a failure's name, and outcomes are remembered for long enough. | src/hub.tests, src/outcomes.tests, test/memory_outcomes.py |
| Requests are read one at a time, replies reach their sockets, hang-ups are noticed, and the commands do as described. | src/protocol.tests, src/daemon.tests, src/main.tests |
| The daemon finds the right process, and notices its end. | src/processes.tests, test/processes.py |
| `run` and `spawn` start their programs, and a keeper reports how its program ended. | test/run.sh, test/spawn.py |
| Each program gets a new stamp, and its commands send it. | test/inherited_names.py |
| A killed program is dead when `kill` returns, and has `left`, which is no failure. | test/kill.py, src/hub.tests |
| A later request doesn't overtake a killed wait or a death, and a shutdown wakes nobody. | test/overtaking.py, test/spawn.py |
| What doesn't fit is refused, and a status is whole or else refused. | test/descriptors.py, test/memory_refusals.py, test/memory_status.py |
| A shortage of memory loses no message and hides no exit, and the room comes back. Real readers are seldom cut off, so a unit test checks which messages are put back. | test/memory_nothing_lost.py, test/memory_given_back.py, src/daemon.tests |
| The first example, the Python program and the demo work, as do a thousand participants and the largest messages. | test/readme.py, test/demo.sh, test/load.py |

A peer in another PID namespace has been tried only on a fake machine. The daemon checks as it runs
that its count of connections and its sums of memory don't overflow.

To check all of this, run `stet prove --thorough` and `stet test --thorough --scripts`.
