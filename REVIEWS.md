# Reviews

## 2027-01-07, at d2a5ef7
Two bugs, both seen in the built program. Each example has a fresh daemon, started with
`--start 2027-01-01 --stopped`.

### Bugs

**1. What's left of a killed script speaks for the next program of that name.** It can move the
time while that program is busy, or take its messages, with no warning.

    pretend spawn mailer sh -c '{ sleep 1; pretend sleep 1d; } | cat'
    sleep 0.2; pretend kill mailer
    pretend spawn mailer sh -c 'pretend now; sleep 3; pretend now'
    pretend step 1d

- Right: the new mailer prints January 1 twice, since it's busy throughout. SPEC.md says that time
  never advances while a registered participant is busy, and rule 9 in NOTES.md says that nobody can
  speak for a spawned program once it has ended. README.md offers `kill` and an immediate `spawn`
  for trying an outage. The old script has no background job, only a pipeline.
- Seen, every time: it printed January 1 and then January 2, and the step exited with 0.

It also happens in these ways:
- Make the old script `{ sleep 1; pretend receive > /dev/null; } | cat` and the new one
  `sleep 2; pretend receive 1d; echo $?`. After the second `spawn`, run `send mailer hello` and
  `step 2d`. The new mailer should get `hello`. It got nothing, and printed 3.
- Spawn a wrapper, `sh -c './loop.sh; true'`, whose loop tries `pretend sleep 1d` again when that
  fails. Kill it while it's asleep, and spawn `while pretend sleep 1d; do …; done` under its name.
  The new program's own `sleep` was refused with `the participant is already waiting`.
- In the first example, restart the daemon on the same path in place of the `kill`. The old
  daemon's mailer moved the new one's time in the same way.

**2. The daemon stays `full` after everything that filled it has gone.** Start it with
`STET_MEMORY=64M`. Join `m0`, have it send itself `hi` 70,000 times, and have it receive them all.
Leave it joined, and do the same with `m1`, `m2` and so on.

- Right: every `send` is accepted, since no more than 70,000 short messages are ever unread, and a
  fresh daemon took 265,909. README.md says that reading messages, or reporting children lost,
  makes room.
- Seen: `m6` could send only 58,853, `m8` 4,097, and `m12` none. With no message unread, `send` and
  `spawn` were then both refused as `full`.
- Likewise, `announce` `c0`, `c1` and so on until that's refused (186,625), and report them all
  `lost`. The status then listed nobody, but `announce`, `spawn` and `send` were still refused.

### For the owner to decide
README.md or NOTES.md names each of these gaps. I tried them, and each could hurt a user.
- **A failure after `leave` is never heard.** `spawn a sh -c 'trap "pretend leave" EXIT; pretend
  sleep 1d; exit 7'`, then `step 2d`, exits with 0, and `wait a` prints `left`. A script that tidies
  up in this way can never fail a test.
- **Nor is the crash of a child that has yet to join.** After `announce k; false & pretend watch k
  $!`, `step 1d` exits with 0. The same goes for `run r false`.
- **An answer that can't be printed is used up.** `receive > /dev/full` loses its message. After
  `spawn b false` and `wait b > /dev/full`, `settle` exits with 0.
- **A `step` that another tester cuts short still succeeds.** While a participant was busy,
  `step 30d` was followed by another's `stop`. It printed the unchanged time, and exited with 0.
- **A busy daemon can miss a killed wait.** With the daemon suspended and 100 other connections'
  requests pending, a sleeper's connection closed, and then a `step 2d` was completed. The time
  moved a day, though that participant should have been busy again. With 50 it stood still.
- **A program that succeeded can be called a failure.** With all 448 connections in use for 8 s,
  `spawn a sleep 2` ended as `unknown`.
- **`kill` hangs while the program's keeper is stopped,** and it has no `--timeout`.

No page names this one: `1y` is accepted, and is 365 days. So `step 1y` from 2028-01-01 stops at
2028-12-31.

### Tried, with nothing wrong
- Times: 35 odd lengths and dates, with offsets, a leap second, microseconds and the years 0 and 9999.
- Messages: empty, largest, like an option, with control characters, and cut short by a hang-up.
- `run` and `spawn`: odd arguments and variables, closed streams, ignored signals, and output to a
  pipe, socket, terminal or file. Programs with odd names, stopped, or with no main thread left.
- The socket: odd paths, links, a plain file in its place, and a second daemon.
- Races, on one core and on four: 1,400 kills of a plain script with its name taken again at once,
  and 1,000 kills that race an exit.
- Load: 1,500 spawned programs that end together, 447 that end or are killed under a limit of 1,024
  descriptors, and 9,000 sleepers (1.6 s for each day). Waits and a half-sent line that last 6 minutes.

Not tried: another user, or another PID namespace.

### What's called proved
I planted three slips together in a copy, and every claim was still proved. README.md now says that
these aren't proved:
- The hub forgets that a `kill` signaled a program, so that its SIGKILL counts as a failure.
- The daemon also sends a plain SIGTERM to every process that joins.
- A tester's `wait` is refused whenever the name is still present.
