# Reviews

## 2027-01-07, at d2a5ef7
Two bugs, both seen in the built program. Each example has a fresh daemon, started with
`--start 2027-01-01 --stopped`.

### Bugs

**1. What's left of a killed script speaks for the next program of that name.** It can move the
time while that program is busy, or take its messages, with no warning.

    pretend spawn mailer sh -c '{ sleep 1; pretend sleep 1d; } | cat'
    sleep 0.2; pretend kill mailer
    pretend spawn mailer sh -c 'pretend now; sleep 3; pretend now'
    pretend step 1d

- Right: the new mailer prints January 1 twice, since it's busy throughout. SPEC.md says that time
  never advances while a registered participant is busy, and rule 9 in NOTES.md says that nobody can
  speak for a spawned program once it has ended. README.md offers `kill` and an immediate `spawn`
  for trying an outage. The old script has no background job, only a pipeline.
- Seen, every time: it printed January 1 and then January 2, and the step exited with 0.

It also happens in these ways:
- Make the old script `{ sleep 1; pretend receive > /dev/null; } | cat` and the new one
  `sleep 2; pretend receive 1d; echo $?`. After the second `spawn`, run `send mailer hello` and
  `step 2d`. The new mailer should get `hello`. It got nothing, and printed 3.
- Spawn a wrapper, `sh -c './loop.sh; true'`, whose loop tries `pretend sleep 1d` again when that
  fails. Kill it while it's asleep, and spawn `while pretend sleep 1d; do …; done` under its name.
  The new program's own `sleep` was refused with `the participant is already waiting`.
- In the first example, restart the daemon on the same path in place of the `kill`. The old
  daemon's mailer moved the new one's time in the same way.

**2. The daemon stays `full` after everything that filled it has gone.** Start it with
`STET_MEMORY=64M`. Join `m0`, have it send itself `hi` 70,000 times, and have it receive them all.
Leave it joined, and do the same with `m1`, `m2` and so on.

- Right: every `send` is accepted, since no more than 70,000 short messages are ever unread, and a
  fresh daemon took 265,909. README.md says that reading messages, or reporting children lost,
  makes room.
- Seen: `m6` could send only 58,853, `m8` 4,097, and `m12` none. With no message unread, `send` and
  `spawn` were then both refused as `full`.
- Likewise, `announce` `c0`, `c1` and so on until that's refused (186,625), and report them all
  `lost`. The status then listed nobody, but `announce`, `spawn` and `send` were still refused.

### For the owner to decide
README.md or NOTES.md names each of these gaps. I tried them, and each could hurt a user.
- **A failure after `leave` is never heard.** `spawn a sh -c 'trap "pretend leave" EXIT; pretend
  sleep 1d; exit 7'`, then `step 2d`, exits with 0, and `wait a` prints `left`. A script that tidies
  up in this way can never fail a test.
- **Nor is the crash of a child that has yet to join.** After `announce k; false & pretend watch k
  $!`, `step 1d` exits with 0. The same goes for `run r false`.
- **An answer that can't be printed is used up.** `receive > /dev/full` loses its message. After
  `spawn b false` and `wait b > /dev/full`, `settle` exits with 0.
- **A `step` that another tester cuts short still succeeds.** While a participant was busy,
  `step 30d` was followed by another's `stop`. It printed the unchanged time, and exited with 0.
- **A busy daemon can miss a killed wait.** With the daemon suspended and 100 other connections'
  requests pending, a sleeper's connection closed, and then a `step 2d` was completed. The time
  moved a day, though that participant should have been busy again. With 50 it stood still.
- **A program that succeeded can be called a failure.** With all 448 connections in use for 8 s,
  `spawn a sleep 2` ended as `unknown`.
- **`kill` hangs while the program's keeper is stopped,** and it has no `--timeout`.

No page names this one: `1y` is accepted, and is 365 days. So `step 1y` from 2028-01-01 stops at
2028-12-31.

### Tried, with nothing wrong
- Times: 35 odd lengths and dates, with offsets, a leap second, microseconds and the years 0 and 9999.
- Messages: empty, largest, like an option, with control characters, and cut short by a hang-up.
- `run` and `spawn`: odd arguments and variables, closed streams, ignored signals, and output to a
  pipe, socket, terminal or file. Programs with odd names, stopped, or with no main thread left.
- The socket: odd paths, links, a plain file in its place, and a second daemon.
- Races, on one core and on four: 1,400 kills of a plain script with its name taken again at once,
  and 1,000 kills that race an exit.
- Load: 1,500 spawned programs that end together, 447 that end or are killed under a limit of 1,024
  descriptors, and 9,000 sleepers (1.6 s for each day). Waits and a half-sent line that last 6 minutes.

Not tried: another user, or another PID namespace.

### What's called proved
I planted three slips together in a copy, and every claim was still proved. README.md now says that
these aren't proved:
- The hub forgets that a `kill` signaled a program, so that its SIGKILL counts as a failure.
- The daemon also sends a plain SIGTERM to every process that joins.
- A tester's `wait` is refused whenever the name is still present.

## 2027-01-07, at d75ac08
A second review of the same code, so the two bugs above still stand. Three more, all seen in the
built program, and all when the daemon's memory is short. Each example has a fresh daemon, started
with `STET_MEMORY=64M pretend serve --start 2027-01-01 --stopped` and a limit of 20,000 descriptors.
README.md allows that daemon about 1,600 connections. The first two examples begin by filling an
inbox, which takes 666 messages before `send` is refused as `full`:

    pretend run reader sleep 150 &
    sleep 0.2; text=$(printf %060000d 0); n=0
    while pretend send reader "$n $text"; do n=$((n+1)); done

### Bugs

**1. The daemon destroys accepted messages when their reader asks for them.** Fill the inbox, then:

    for i in $(seq 800); do pretend run p$i pretend sleep 1d & sleep 0.003; done
    for i in 1 2 3 4 5; do PRETEND_NAME=reader pretend receive | cut -c-10; done
    kill $(jobs -p | tail -n 800); sleep 2
    PRETEND_NAME=reader pretend receive | cut -c-10

- Right: each `receive` prints the oldest message, or fails and leaves it in the inbox. README.md
  says that a message is lost if its `receive` dies or can't print it, and neither happened here. It
  also gives reading messages as the way to make room. NOTES.md lets the daemon close a connection
  when memory runs out, but not drop the mail of a participant who's still there.
- Seen, in all 8 runs with 600 to 900 sleepers: `receive` failed with `the daemon closed the
  connection`, and each failure used up a message. With 800, all five failed, and the last `receive`
  printed message 5. So messages 0 to 4 were gone, and a reader that tries again loses more.
- Nothing was lost with 500 sleepers, or when the sleepers came before the mail.

**2. Programs that have ended hold the clock for good.** Fill the inbox, then:

    for i in $(seq 1300); do pretend run p$i pretend sleep 1d & sleep 0.003; done
    kill $(jobs -p); wait    # all but the daemon
    sleep 10; pretend step 2d --timeout 2s

- Right: it prints January 3, since every program has ended. Rule 9 in NOTES.md says that a
  participant leaves when its process ends, and NOTES.md says the same of one whose connection the
  daemon had to close. Rule 7 says that the clock never stalls without a reason.
- Seen, in all 16 runs with 1,100 to 1,500 programs: the step exited with 3, still on January 1. The
  status listed 500 to 920 participants as busy, each with a pid that no longer existed.
- It also happened with 300 programs in 16 MB, 600 in 32 MB and 3,000 in 128 MB. It didn't with
  1,000 in 64 MB, or with `spawn` in place of `run`, which is refused as `full`.

**3. `join` isn't refused when memory is short, and the daemon then hangs up on everyone for good.**
With no mail, have one process connect, send `join n0` and `detach`, and close. Have it do the same
with `n1`, `n2` and so on until one fails, and then exit.

- Right: the `join` that doesn't fit gets `error full`, as an `announce` does, and the others carry
  on. README.md says that a connection too many is told `error full`, and that nobody is dropped to
  make room. By rule 9, the names then leave when their process ends.
- Seen, every time: at `n236196` the daemon began to close every connection with no reply, including
  those of testers and of participants who had joined before. It kept running, but 30 s after that
  process had exited, `pretend now` still failed with `the daemon closed the connection`.
- Far fewer names can do it. Once, with the inbox of an announced `reader` filled and 1,200 programs
  started under `run` with no pause, `lost reader`, `step` and `settle` all failed in that way.

### Tried, with nothing wrong
- What a program inherits under `run` and `spawn`: variables, limits, descriptors and an ignored
  SIGCHLD. A deleted folder, odd PATHs, low limits, 100,000 arguments, and 5 MB into a slow pipe.
- Every Unicode code point in a message and in arguments, and names such as `help`, `.` and `1d`.
- An `exec` from a second thread, `watch` of a thread, and 13 signals sent to a waiting `sleep`.
- Races: 1,100 waits killed before the daemon had read them, hang-ups with 160 KB of input behind
  them, 500 parents killed while they spawn, and 1,600 `spawn` commands killed as they start.
- The daemon suspended for 8 s during a `spawn` and a report, its log unread or closed, and the
  program's file replaced while in use. Three daemons started at once on a stale socket, 300 times.
- Memory: floods of `announce` and `send` under 16 limits from 16 MB to 512 MB, 12,000 watched
  children, and a `status` of 300,000 names. In 16 MB, 180,000 connections, 750,000 sleeps and
  18,000 spawns left no growth in memory or descriptors.
- Trees of programs that sleep, send, receive, spawn, wait and kill at random, on an overloaded
  machine. In 14 runs every wait ended on time. An earlier version of that script once found
  participants left after `step 30d`. I didn't learn why, and couldn't repeat it, so it's not counted.

Not tried: another user, or another PID namespace. What's called proved wasn't checked again.
