# Notes

## Open questions
- **What does a message do to a participant that's asleep?** The spec says that the clock waits for undelivered messages, and that sleepers wake at exactly their time. If a message were undelivered until it was read, one sent to a sleeper would stop the clock for good, and if it woke the sleeper, that would be early. So a message counts as delivered once it's in its recipient's inbox. A participant that's waiting for a message gets it at once, and one that's asleep reads it later.
- **Which fixed order do ties go in?** By name, byte by byte. The order in which sleeps were asked for would depend on how the system scheduled the processes.
- **Who reports a child lost?** Anyone may, and the daemon does if it was given the child's process and that ends first. There's no timeout, since a slow machine would then change a test's result.

## Rules that must always hold
1. The time never goes backward.
2. The time stands still while any participant is busy.
3. A sleeper wakes at exactly the time that it asked for. Those who asked for the same time wake one at a time, in order of name.
4. The time stands still while a message is on its way to someone who's waiting for it. A participant gets each of its messages once, in the order they were sent.
5. An announced child holds the clock until it joins or is reported lost.
6. The clock never passes the time at which a tester stopped it.
7. The clock never stalls without a reason: if everyone is waiting and no stop is in the way, the next sleeper wakes.
