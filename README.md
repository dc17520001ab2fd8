# Shared Pretend Clock

`pretend` gives cooperating test processes one artificial clock. They ask its daemon for the time,
sleep and exchange messages through a Unix socket. When every participant is waiting, the clock
jumps to the next wake-up, so a month of reminders passes in a second or so. It runs on Linux.

## Try it

    stet release -o out/pretend
    export PATH="$PWD/out:$PATH"
    demo/month.sh

The demo runs thirty days of a meditation app's welcome messages, in four processes. By hand:

    export PRETEND_CLOCK="$(mktemp -d)/clock.sock"
    pretend serve --start 2027-01-01 --stopped &
    daemon=$!

    pretend announce reminder
    pretend run reminder sh -c 'pretend sleep 30d; echo "It is $(pretend now)"' &

    pretend step 2027-01-15    # goes to that date, and stops there
    pretend status             # reminder: asleep until 2027-01-31T00:00:00.000Z
    pretend step               # It is 2027-01-31T00:00:00.000Z
    kill $daemon

Announce every program before you let the clock run, or a quick one may sleep through a month
before a slow one has joined. Start with `--stopped` to leave time for that.

## Commands

`PRETEND_CLOCK` is the socket's path. Make it absolute if your programs change folder.
`PRETEND_NAME` is the participant that a command speaks for, and `run` sets it. WHEN is a length
(`90s`, `1d12h`), a date (`2027-01-31`, at midnight UTC) or a time in RFC 3339.

| Command | What it does |
|-|-|
| `serve [--start TIME] [--stopped]` | Runs the daemon. The clock starts at the real time unless you give one. |
| `run NAME PROGRAM…` | Runs a program as a participant, until it ends. |
| `now` | Prints the time. |
| `sleep WHEN` | Sleeps until then. |
| `send NAME TEXT` | Sends one line. A tester may send too, and is shown as `-`. |
| `receive [WHEN]` | Waits for a message, until then at most, and prints `SENDER TEXT`. |
| `announce NAME` | Holds the clock until a child of that name joins or is reported lost. |
| `watch NAME PID` | Has the daemon report that child lost if the process ends before it joins. |
| `lost NAME` | Reports the child lost. |
| `leave` | Stops being a participant. |
| `stop [WHEN]` | Stops the clock now, or lets it run no further than then. |
| `step [WHEN]` | Goes to the next wake-up, or to then, stops there, settles and prints the time. |
| `settle` | Waits until nobody holds the clock and it can go no further, and prints the time. |
| `resume` | Lets the clock run freely. |
| `status [--json]` | Shows who holds the clock, with their pids and for how long, and what the others wait for. |

`step` and `settle` take `--timeout 30s`, in real time, and then print the status if they give up.
The exit code is 1 if the daemon refuses or can't be reached, 2 for a bad argument, and 3 if
`receive`, `step` or `settle` runs out of time. `run` exits as its program does.

A participant is *busy*, and holds the clock, whenever it isn't in `sleep` or `receive`. So a parent
that waits for a sleeping child in any other way, as by the shell's `wait`, waits for ever. Have it
receive a message from the child, or leave first. A thread or a background job that uses the clock
needs a name of its own.

## The protocol

A program can use the socket itself. It sends a line and reads a line, and has to keep both
directions open until the reply comes. Each process should open its own connection.

```python
import os, socket

connection = socket.socket(socket.AF_UNIX)
connection.connect(os.environ["PRETEND_CLOCK"])
replies = connection.makefile()

def ask(request):
    connection.sendall(f"{request}\n".encode())
    return replies.readline().removesuffix("\n")

ask("join scheduler")
print(ask("sleep 1d"))  # such as: ok 2027-01-02T00:00:00.000Z
```

The requests are the commands from `now` to `status`, without options, and these:

| Request | What it does |
|-|-|
| `join NAME` | Becomes a participant, until `leave`, or until the connection or its process ends. |
| `as NAME` | Speaks for one that has joined. A program under `run` sends this in place of `join`. |
| `detach` | Lets the participant outlast this connection, until its process ends. |

| Reply | When |
|-|-|
| `ok NOW` | The request is done. After `receive`, the deadline came and no message did. |
| `message NOW SENDER TEXT` | After `receive`. |
| `status NOW JSON` | After `status`. |
| `error CODE EXPLANATION` | Nothing was done. src/refusal.stet lists the codes. |

## What's proved

These are proved of the timeline, src/timeline.stet, for any participants and any order of calls:

- The time never goes backward, and stands still while anyone is busy or a child is yet to join.
- A child stays announced until it joins or is reported lost.
- The clock never passes a sleeper's time, and wakes a sleeper only at exactly that time. Ties wake
  one at a time, in order of name.
- Nobody is left waiting for a message that has been sent. Messages are read once each and in order,
  and are dropped only when their recipient leaves or is lost.
- The clock never passes a stop.
- When the clock is asked to advance and everyone is waiting, the next sleeper wakes, unless a stop
  comes first.

The rest is only tested: turning connections and requests into those calls, asking the clock to
advance after each, and sending the right reply to the right client. src/hub.tests compares that
with a plain model, and other tests run the whole program on a simulated machine. The scripts in
test/ cover what needs a real one: processes that fork and die, `run`, the demo, a thousand
participants and the largest messages. Running across PID namespaces hasn't been tried.
