// Puts messages in inboxes, and hands them to their readers.
part of hub

fn Hub.deliver(
  edit self,
  to: Str,
  take message: Message,
  place: Place,
  edit effects: List<Effect>,
) {
  claim if succeeds and (old self).timeline.activity(to) is some(:receiving(_)) {
    has_received(old self, self, effects, to, old message)
  } else {
    is_still_waiting(old self, self, to)
  }

  claim others_unchanged(old self, self, to)
  claim every each: ClientId {
    balance(self, effects, each) == balance(old self, old effects, each)
  }

  claim succeeds == takes_messages(old self, to)
  claim if fails {
    identical(self, old self)
  } else {
    is_delivered(old self, self, effects, to, old message, place)
  }

  claim every name: Text { keeps_process(old self, self, name) }
  claim keeps_round(old self, self) and identical(@outcome_waits, old @outcome_waits)

  if @timeline.send(to, message, place) {
    oldest = @timeline.receive(to, none) else panic("a message was just sent")
    waiter = @waiters.swap_remove(to) else panic("a waiting participant has a connection")
    @end_wait(to, waiter, :message(@timeline.now, oldest), edit effects)
  }
}

fn Hub.receive(edit self, client: ClientId, when: When?) -> Reply? {
  claim every each: ClientId {
    owed(self, each)
      == owed(old self, each) + if each == client and succeeds and result is none { 1 } else { 0 }
  }

  name = @participant(client)
  until = when.map(given => given.resolve(@timeline.now))
  if @timeline.receive(name, until) is some(message) { return :message(@timeline.now, message) }
  @waiters[name] = client
  none
}

// Takes back a message that the daemon couldn't write to this connection. Call it before
// `disconnect`, while it's still known whom the connection spoke for.
pub fn Hub.put_back(edit self, client: ClientId, take message: Message) -> List<Effect> {
  // It's the next that its reader gets, unless that has gone, and nobody else's mail is touched.
  claim every name: Text {
    if speaks_for(old self, client, name) {
      is_delivered(old self, self, result, name, old message, :front)
    } else {
      keeps_messages(old self, self, name)
    }
  }

  claim every name, _ in old @waiters {
    waits_or_wakes(old self, self, result, name)
      or (speaks_for(old self, client, name)
        and has_received(old self, self, result, name, old message))
  }

  claim every name: Text {
    if holds_clock(old self, name) { is_still_holding(old self, self, name) }
  }

  claim every each: ClientId { balance(self, result, each) == owed(old self, each) }
  claim every tester in old @settling { waits_or_settles(self, result, tester) }
  claim has_pace(old self, self, old @timeline.pace)
  claim identical(@roles, old @roles) and identical(@killers, old @killers)
  claim every name: Text { keeps_process(old self, self, name) }
  claim keeps_outcome_waits(old self, self) and keeps_or_tells_failures(old self, self, result)

  var effects = List<Effect>()
  if @roles.get(client)?.name() is some(name) {
    @deliver(copy name, message, :front, edit effects) catch _ {
      panic("whoever has joined takes messages")
    }
  }

  spec between = self
  @finish(edit effects)
  proof waking_carries_over(old self, between, self, effects)
  proof outcome_waits_carry_over(old self, between, self)
  effects
}
