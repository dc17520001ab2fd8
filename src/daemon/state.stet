// What all the daemon's tasks share: the hub, and what that has asked for but isn't done yet.
part of daemon

shared port Shared = State {
  connect,
  room,
  has_room_for,
  submit,
  disconnect,
  owns_busy_participant,
  has_busy_participant_in,
  is_anyone_ending,
  has_reply,
  reply_to_write,
  mark_message_written,
  watch_count,
  next_watch,
  process_ended,
}

type State {
  hub: Hub,
  last_client: ClientId = 0,
  clients: Set<ClientId> = Set(),
  replies: Map<ClientId, Reply> = Map(),
  new_watches: List<OsProcess> = [],
}

fn State.connect(edit self) -> ClientId {
  @last_client += 1
  @clients.add(@last_client)
  @last_client
}

fn State.room(self) -> Room { Room { connection_count: @clients.size } }

fn State.has_room_for(self, request: Request, findings: Findings) -> Bool {
  @room().for_request(@hub, request, findings)
}

fn State.submit(edit self, client: ClientId, request: Request, findings: Findings) {
  // Only a `kill`'s victim is signaled, and that `kill` isn't then refused.
  claim before ProcessControl.signal_exact(pid, start_time, signal) {
    request is :kill(name)
      and (old @hub).victim(client, name) is some(victim)
      and (pid, start_time, signal) == (victim.pid, victim.start_time, :kill)
  }

  claim if ProcessControl.signal_exact returned :done { is_killing(@hub, client) }

  // Nothing may come between the signal and the hub's hearing of it, so it's sent from here.
  if request is :kill(name) and @hub.victim(client, name) is some(victim) {
    @apply(@hub.submit(client, request, Findings { signal: processes.kill(victim) }))
  } else {
    @apply(@hub.submit(client, request, findings))
  }
}

// If the daemon cut the connection off before its message was written, that goes back in the inbox.
fn State.disconnect(edit self, client: ClientId, closer: Closer) {
  if @replies.swap_remove(client) is some(:message(_, unwritten)) and closer is :daemon {
    @apply(@hub.put_back(client, unwritten))
  }

  @apply(@hub.disconnect(client, closer))
  @clients.swap_remove(client)
}

fn State.owns_busy_participant(self, client: ClientId) -> Bool {
  @hub.owns_busy_participant(client)
}

fn State.has_busy_participant_in(self, process: OsProcess) -> Bool {
  @hub.has_busy_participant_in(process)
}

fn State.is_anyone_ending(self) -> Bool { @hub.is_anyone_ending() }

fn State.watch_count(self) -> Int { @hub.watch_count() }

fn State.next_watch(edit self) -> OsProcess? { @new_watches.pop() }

fn State.process_ended(edit self, process: OsProcess) { @apply(@hub.process_ended(process)) }

fn State.apply(edit self, take effects: List<Effect>) {
  claim never panics

  for effect in take effects {
    match take effect {
      :reply(client, reply) => {
        @replies[client] = reply
        reply_ready.derive(client).wake_all()
      }
      :watch(process) => {
        @new_watches.push(process)
        watch_added.wake_all()
        watcher_wanted.wake_one()
      }
      :log(line) => Log.line(line)
    }
  }
}
