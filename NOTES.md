# Notes

## Open questions
None.

## Rules that must always hold
1. The time never goes backward, and never passes the time at which a tester stopped it.
2. The time stands still while a participant is busy, a message is on its way to someone who's waiting for it, or an announced child has neither joined nor been reported lost.
3. The clock never stalls without a reason: if everyone is waiting and no stop is in the way, the next sleeper wakes.
4. A sleeper wakes at exactly the time that it asked for. A participant that waits for another wakes at the very time that the other went, or at its deadline if that's earlier.
5. Ties go in rounds, and by name, byte by byte, within each. Nobody who's due is passed over for a wait that began after their round did. The order never depends on which of two busy programs asked first, or on whether a `wait` came just before or just after its name went.
6. A participant's messages are handed over in the order they were sent, and each once at most. README.md's limits give the one known gap.
7. Each request gets one reply, on the connection that sent it. A connection's next request waits until then.
8. A connection speaks for one participant, until that leaves. A command that inherited its name from a program that has gone never acts for a later holder of that name.
9. A participant leaves when its process ends, or when it closes the connection that joined without a `detach`. It's never dropped for silence, a bad request or unread replies, or by anything that the daemon does to a connection.
10. No failure slips by. Once a spawned program has ended, nobody can speak for it, and its name holds the clock until the daemon knows the outcome. If it failed, no `step` or `settle` succeeds until a `wait` has been told.
11. When `kill` succeeds for a name that was present, that program is no longer running. It never signals any other process, and a `kill` that's refused signals nothing.
12. Asking for the status never ends the daemon or takes a participant away. The reply is the whole status, or the refusal `full`, and the connection stays open.
13. A shortage of memory never makes the daemon lose a message that it has accepted, or keep a participant whose watched process has ended. Once what filled it has gone, it serves everyone again, with no restart.

## Other rules

### The clock
- All the rounds at a stop's very time are played before the clock comes to rest, and none uses up a plain `step`.
- With no wake-up pending, the clock stays where it is, even if a `stop` is ahead. `step WHEN` moves it anyway, and a plain `step` just stops it.
- A `step` that timed out is still in force.

### Waits and messages
- If the command or connection that a participant waits on is killed, or its `--timeout` runs out, the participant is busy again.
- Nothing joins a round that has begun, however its time is written. That includes a newcomer's wait, and one that's asked for again after it was killed.
- A deadline on `receive` or `wait` ties with sleeps, and the command prints nothing if it comes first. A message that's sent before a `receive`'s turn ends it at once, whichever round it's in.
- A `wait` whose deadline is in the present round keeps its place when the name goes. Whoever's turn comes after the name went gets that outcome, even if the name has been taken again.
- The status shows the deadline that a `wait` asked for, even once its name has gone.
- A message is delivered once it's in its recipient's inbox, so the clock may jump while a sleeper has unread mail.
- A message to a name that's neither joined nor announced is refused. Messages that are unread when their recipient goes are dropped, and the daemon logs how many.
- A message that was cut off goes back to the front of its inbox even if the participant has read on through another connection.

### Names and processes
- A name is free as soon as it has gone with no failure. So a killed program can be spawned again at once, and a lost child that turns up joins as a newcomer, at the time that it is then.
- An announced child has no timeout, and anyone may report it lost.
- `watch` does nothing unless the name is still announced, since a quick child may have come and gone. It's refused from another PID namespace, where pids mean something else.
- `run`, `spawn` and `detach` are refused if the daemon can't see their processes. A plain `join` then works, and only its connection's end makes it leave.
- If the daemon can't watch a process, it tries again every 250 ms. The participant or child keeps its place meanwhile.
- A connection whose participant has left can `wait` as a tester, but can't `send` or `kill`.
- `now`, `status`, `stop`, `resume`, `watch`, `lost` and `run` speak for nobody, so they work even with the name of a program that has gone. That includes one that asked to `leave` and is still running.

### Spawned programs
- `spawn` is refused whenever `announce` would be, and then starts nothing. Otherwise it returns once the name holds the clock, and the program has started or has been found not to.
- `run` and `spawn` pass on no variable whose name begins with `STET_`.
- A keeper ignores SIGTERM, SIGINT, SIGHUP and SIGQUIT. If it's killed, the program keeps its place until it ends. It closes its standard streams, but keeps any other descriptors that it inherited until the program ends.
- A `wait` that's due hasn't heard its failure until its turn comes, and its answer doesn't count for a later failure under the same name.
- `kill` is refused for one's own name, for one that's neither present nor remembered, for one that's present but wasn't spawned, and if the daemon can't send the signal, as when the program has changed user.
- `kill` succeeds for a name that has already gone, and signals nothing. So a spawned program that asked to `leave` carries on.
- From the moment that a `kill` is accepted, its program counts as ended. Nobody can send to it, and a command that was waiting for it, such as its `sleep`, fails with `the participant has left`.
- A killed program's name goes, and every `kill` for it is answered, when its keeper has reported or ended. So a keeper that's stopped holds up a `kill`. One whose caller hangs up still takes effect.
- `kill` hides no failure. A program that had already ended, or that ends in another way before the signal takes effect, keeps its own outcome, and `kill` doesn't hear it. One that was signaled has `left` if its keeper reports SIGKILL or never reports.

### Memory
- The room to grow is 48 bytes for each message that a `send`'s recipient hasn't read. For a name that isn't present, it's 64 bytes for each that is, so an announced child may join when a newcomer can't. A `spawn` also counts 64 bytes for each unheard failure and each spawned program.
- A `status` is reckoned to need 256 bytes for each participant, plus its name twice, and its announcer's and the one that it waits for once. An unheard failure counts as 256 bytes and its name. A status that needs over 5% of the limit also has to fit in the 70% that names and messages may fill. It takes up that room until it's been read.
- A connection that's refused for want of memory has 500 ms to send its request, or none if 84% is in use. Its write may then fail, but `error full` is there to be read.
- If the daemon has to close a connection that had joined, it logs that, and the participant can come back with `as`. If the daemon can't see its process, it stays until someone sends `as` and `leave` for it.

### Real time, starting and stopping
- If a wait is killed, or a waiting participant's process ends, the daemon deals with that before any request that was sent afterward, unless it has fallen more than about 60 connections behind.
- A request that finds its name taken, or its participant waiting, is refused only after 250 ms, in case the daemon has yet to see a hang-up or an exit.
- A `status` waits up to 250 ms for the outcome of a spawned program that has ended. After that it shows the name as busy, with no pid.
- A command waits up to 5 s for the daemon to start listening. One whose `--timeout` has run out waits up to 5 s more for the status, and so does a `step` or `settle` that has a failure to show. A `wait` that turns out to have been answered in that time prints its outcome after all.
- Only the daemon's user can connect. The socket's file stays after the daemon ends, and the next daemon replaces it. Nothing else is saved.
- Once the daemon has noticed SIGTERM or SIGINT, it answers no more valid requests, so no sleeper is told that it woke. Its connections close. What a program does in the moment before it notices still counts, so to end a test cleanly, wait for the daemon to exit before killing the programs.
