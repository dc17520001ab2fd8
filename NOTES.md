# Notes

## Open questions
None.

## Rules that must always hold
1. The time never goes backward.
2. The time stands still while any participant is busy.
3. A sleeper wakes at exactly the time that it asked for. Ties go in rounds. A round is all the waits that are due when it begins, and they end one at a time, in order of name, byte by byte. Nobody who's due is passed over for a wait that began after their round did, and the order never depends on which of two busy programs asked first.
4. The time stands still while a message is on its way to someone who's waiting for it. A participant's messages are handed over in the order they were sent, and each once at most.
5. An announced child holds the clock until it joins or is reported lost.
6. The clock never passes the time at which a tester stopped it.
7. The clock never stalls without a reason: if everyone is waiting and no stop is in the way, the next sleeper wakes.
8. Each request gets one reply, on the connection that sent it. A connection's next request waits until then.
9. A connection speaks for one participant, until that leaves. A participant leaves when its process ends, or when it closes the connection that joined without a `detach`. Nothing that the daemon does to a connection makes it leave. Once a spawned program has ended, nobody can speak for it, and its name holds the clock until the daemon knows the outcome.
10. Asking for the status never ends the daemon or takes a participant away. The reply is the whole status, or the refusal `full`, and the connection stays open.
11. A participant that waits for another wakes at the very time that the other went, or at its deadline if that's earlier.
12. No failure slips by: once a spawned participant has failed, no `step` or `settle` succeeds until a `wait` has been told.
13. The order of waking never depends on whether a `wait` was asked just before or just after its name went.
14. When `kill` succeeds for a name that was present, that program is no longer running.
15. `kill` never signals any process but the one that was spawned under that name, and a `kill` that's refused signals nothing.
16. A command that inherited its name from a program that has gone never acts for a later holder of that name.
17. A shortage of memory never makes the daemon lose a message that it has accepted, or keep a participant whose watched process has ended.
18. Once what filled the daemon has gone, it serves everyone again, with no restart.

## Other rules
- All the rounds at a stop's very time are played before the clock comes to rest, and none uses up a plain `step`.
- `stop`, `step` and `resume` each replace the one before. A `step` that timed out is still in force.
- With no wake-up pending, the clock stays where it is, even if a `stop` is ahead. `step WHEN` moves it anyway, and a plain `step` just stops it.
- A participant can't `step` or `settle`, since it would be waiting for itself.
- A wait until a past time is refused. One until the present time goes in the next round, however its time is written, and even if it's a newcomer's or is asked for again after it was killed.
- The next round begins when none of this one's waits is left and nobody holds the clock.
- A deadline on `receive` ties with sleeps. A message that's sent before its turn comes ends it at once, whichever round it's in.
- When a name goes, the participants that wait for it become due in the next round, as does a `wait` for a name that's already gone. One whose deadline is in the present round keeps its place. Whoever's turn comes after the name went gets that outcome, even if the name has been taken again.
- Deadlines and killed waits work for `wait` as for `receive`, but no message ends a `wait`. The status shows the deadline that was asked for, even once the name has gone.
- A `wait` for oneself is refused, as is one for a name that's neither present nor remembered, and a tester's with a deadline. A connection whose participant has left waits as a tester. A participant may use `--timeout` too, and is then busy again.
- Each name that goes has one outcome. So a spawned program that asks to `leave` has `left`, however it ends later.
- An outcome is remembered until its name is taken again, or at least until 10,000 other names have gone. An unheard failure is never forgotten.
- A failure is heard when a `wait` is answered with it, and not when that becomes due. The answer doesn't count for a later failure under the same name. As with a message, it does count if the `wait` dies while the reply is on its way.
- `spawn` is refused whenever `announce` would be, and also if the daemon can't see its processes. It returns once the program has started, or has been found not to.
- Each spawned program has a keeper, a `pretend` process that's its parent and tells the daemon how it ended. The keeper ignores SIGTERM, SIGINT, SIGHUP and SIGQUIT. If it's killed, or can't get a connection within 5 s, the program keeps its place until it ends, and the outcome is `unknown` unless `kill` ended it. It closes its standard streams, but keeps any other descriptors that it inherited until the program ends.
- From the moment that a `kill` is accepted, its program counts as ended, so nobody can speak for it or send to it, and it holds the clock. The name goes, and every `kill` for it is answered, when the keeper has reported or ended. So a keeper that's stopped holds up a `kill`, and one whose caller hangs up still takes effect.
- `kill` hides no failure. A program that had already ended, or that ends in another way before the signal takes effect, keeps its own outcome, and `kill` doesn't hear it. One that was signaled has `left` if its keeper reports SIGKILL or never reports.
- A spawned program that has asked to `leave` has gone, so `kill` succeeds and leaves it running.
- `kill` is also refused if the daemon can't send the signal, as when the program has changed user or the daemon is out of descriptors. As with `send`, a connection whose participant has left can't use it.
- A `status` waits up to 250 ms for the outcome of a spawned program that has ended. After that it shows the name as busy, with no pid.
- Times are in UTC, to the microsecond, in the years 0 to 9999. Anything finer is dropped, and a day is always 24 hours.
- A message is delivered once it's in its recipient's inbox. It never ends a sleep, and the clock may jump while a sleeper has unread mail.
- Readers don't confirm, so a message is lost, with nothing logged, if its `receive` dies while the reply is on its way or can't print it.
- An announced child has no timeout. Anyone may report it lost, and the daemon does if it's watching the child's process and that ends first.
- There's no fixed limit on the number of names. Memory and descriptors set one.
- If the command or connection that a participant waits on is killed, the participant is busy again.
- A message to a name that's neither joined nor announced is refused. Messages that are unread when their recipient leaves or is lost are dropped, and the daemon logs how many.
- A name is free once its participant has left or been lost, unless it has an unheard failure. So a lost child that turns up joins as a newcomer, at the time that it is then.
- A name has 1 to 200 ASCII letters, digits, dots, dashes or underscores, and doesn't begin with a dash. A request has at most 65,536 bytes.
- If a wait is killed, or a waiting participant's process ends, the daemon deals with that before any request that was sent afterward, unless it has fallen more than about 60 connections behind.
- A request that finds its name taken, or its participant waiting, is refused only after 250 ms, in case the daemon has yet to see a hang-up or an exit.
- `watch` does nothing unless the name is still announced, since a quick child may have come and gone. It's refused from another PID namespace, where pids mean something else. `run` and `detach` are refused if the daemon can't see the caller's process, as may happen when it's out of descriptors. A plain `join` then works, and only its connection's end makes it leave.
- `now`, `status`, `stop`, `resume`, `watch`, `lost` and `run` speak for nobody, so they work even with the name of a program that has gone. That includes one that asked to `leave` and is still running.
- `run` and `spawn` pass on no variable whose name begins with `STET_`, and a script that they run needs a `#!` line.
- If the daemon can't watch a process, as when it's out of descriptors, it logs that and tries again every 250 ms. The participant or child keeps its place meanwhile.
- A participant is never dropped for being silent, for a bad request or for leaving its replies unread.
- README.md gives the shares of the memory limit at which things are refused as `full`. A name that isn't present counts 64 bytes for each that is, so an announced child may join when a newcomer can't. A `send` counts 48 bytes more for each message that its recipient hasn't read, so that the inbox has room to grow. A `spawn` counts 64 bytes for each unheard failure and each spawned program.
- A connection that's refused for want of memory has 500 ms to send its request, or none if 84% is in use. Its write may then fail, but `error full` is there to be read.
- A `status` is reckoned to need 256 bytes for each participant, plus its name twice, and its announcer's and the one that it waits for once. An unheard failure counts as 256 bytes and its name. It's refused if that would take the daemon past 80% of its memory limit. One that needs over 5% of the limit also has to fit in the 70% that names and messages may fill. It takes up that room until it's been read.
- When memory runs out, the daemon may have to close a connection. If that one had joined, the daemon logs it, and the participant stays until its process ends. It can come back with `as`. If the daemon can't see its process, it stays until someone sends `as` and `leave` for it. A message that the connection hadn't been sent in full goes back to the front of its inbox, even if the participant has read on through another connection.
- A command waits up to 5 s for the daemon to start listening. One whose `--timeout` has run out waits up to 5 s more for the status, and so does a `step` or `settle` that has a failure to show. A `wait` that turns out to have been answered in that time prints its outcome after all.
- Only the daemon's user can connect. The socket's file stays after the daemon ends, and the next daemon replaces it. Nothing else is saved.
- Once the daemon has noticed SIGTERM or SIGINT, it answers no more valid requests, so no sleeper is told that it woke. Its connections close. What a program does in the moment before it notices still counts, so to end a test cleanly, wait for the daemon to exit before killing the programs.
