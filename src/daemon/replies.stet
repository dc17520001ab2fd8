// Takes each reply from the hub to its socket. It's kept in `State.replies` until its
// connection's task comes for it.
//
// That task may be stopped at any point for want of memory, and a message mustn't be lost. So:
// 1. `wait_for_reply` gets a copy of the message, and leaves it in `State.replies`.
// 2. `send_reply` writes and flushes it, and only then has it removed.
// 3. If the task is stopped before that, `State.disconnect` puts it back in its inbox.
part of daemon

const reply_ready = tasks.Notify.new()

fn State.has_reply(self, client: ClientId) -> Bool { @replies.has(client) }

// Removes the reply, unless it's a message. That stays until `mark_message_written`, in case its
// task is stopped for want of memory.
fn State.reply_to_write(edit self, client: ClientId) -> Reply? {
  if @replies.get(client) is some(:message(_, _)) { return @replies.get(client) }
  @replies.swap_remove(client)
}

fn State.mark_message_written(edit self, client: ClientId) { @replies.swap_remove(client) }

fn wait_for_reply(edit connection: listener.Connection, client: ClientId) -> Reply {
  loop {
    // A test's programs are often killed along with the daemon, and whatever they do on their way
    // out mustn't wake the sleepers.
    if listener.is_stopping() { fail listener.EndReason.draining }
    if Shared.reply_to_write(client) is some(reply) { return reply }
    connection.flush()

    // SIGTERM doesn't end this wait, so it's taken in short pieces.
    outcome = connection.wait_for(reply_ready.derive(client), 250ms, () => Shared.has_reply(client))
    if outcome is :peer_closed {
      if not listener.is_stopping() { send_any_outcome(edit connection, client) }
      fail listener.EndReason.closed
    }
  }
}

// A task can be stopped at a plain call of `mark_message_written`, and the message would then be
// read twice. A cleanup runs even so, and before the session's.
unique type WrittenMessage { client: ClientId } cleanup Shared.mark_message_written(client)

fn send_reply(edit connection: listener.Connection, client: ClientId, reply: Reply) {
  protocol.write_reply(reply, piece => connection.send(piece))
  if reply is :message(_, _) {
    connection.flush()
    _written = WrittenMessage { client }
  }
}

// An outcome that's ready counts as heard, and a `wait` that has timed out is still reading.
fn send_any_outcome(edit connection: listener.Connection, client: ClientId) {
  if Shared.reply_to_write(client) is some(reply) and reply is :ended(_, _) {
    send_reply(edit connection, client, reply)
    connection.flush()
  }
}
