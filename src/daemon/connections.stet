// Serves one connection, from its arrival until it's closed.
part of daemon

// Even after `catch_up`, a hang-up or an exit may be on its way. So if another's name or wait is in
// a request's way, that has this long to go.
const obstacle_wait = 250ms

// A status waits this long for a keeper to say how its program ended.
const keeper_wait = 250ms

const goodbye_wait = 500ms

// Unless the peer hangs up, the cleanup runs, even if the task is stopped for want of memory.
unique type Session { client: ClientId } cleanup end_session(client, :daemon)

// A shutdown closes every connection, which isn't worth a line in the log for each.
fn end_session(client: ClientId, closer: Closer) {
  if not listener.is_stopping() { Shared.disconnect(client, closer) }
}

fn handle_connection(edit connection: listener.Connection) {
  session = Session { client: Shared.connect() }
  if not Shared.room().for_connection() { return turn_away(edit connection) }
  answer_requests(edit connection, session.client) catch reason {
    if reason is :closed | :aborted {
      if Shared.owns_busy_participant(session.client) { catch_up() }
      end_session(session.client, :peer)
      session.cancel_cleanup()
    }

    fail reason
  }
}

// A client that can't send its request may never read the refusal, so it's given a moment. The
// listener would wait for any number of them, and that takes as much memory as serving them.
fn turn_away(edit connection: listener.Connection) {
  say_goodbye(connection.socket, :full)
  if Shared.room().for_goodbye() {
    tasks.limit_waits(goodbye_wait, () => connection.skip_line()) catch _ {}
  }

  Net.close(connection.socket)
}

fn say_goodbye(socket: net.Conn, reason: listener.EndReason) {
  if reason is :full { _ = Net.write(socket, protocol.format_refusal(:full)) }
}

// A bad line doesn't end the connection, since a participant needs it.
fn answer_requests(edit connection: listener.Connection, client: ClientId) {
  loop {
    connection.mark_idle()
    reply = answer_next_request(edit connection, client)
    send_reply(edit connection, client, reply)
  }
}

fn answer_next_request(edit connection: listener.Connection, client: ClientId) -> Reply {
  request = read_request(edit connection) catch Refusal(refusal) { return :error(refusal) }
  if request is :status { wait_for_keepers() }

  findings = Findings.gather(connection.socket, request)
  deadline = Clock.monotonic() + obstacle_wait
  loop {
    if not Shared.has_room_for(request, findings) { return :error(:full) }
    Shared.submit(client, request, findings)
    reply = wait_for_reply(edit connection, client)
    is_in_the_way = reply is :error(:name_taken | :not_busy)
    if not is_in_the_way or Clock.monotonic() >= deadline or tasks.sleep(5ms) is not :woke {
      return reply
    }
  }
}

fn read_request(edit connection: listener.Connection) -> Request {
  has_caught_up = connection.buffered().has('\n')  // It came with the request before.
  line = read_line(edit connection) catch Refusal(refusal) {
    connection.skip_line()
    catch_up()
    fail refusal
  }

  if not has_caught_up { catch_up() }
  protocol.parse_request(line)
}

fn read_line(edit connection: listener.Connection) -> List<u8> {
  connection.read_line(room.short_line_bytes) catch :too_long {
    if not room.for_long_request() { fail Refusal.full }
    connection.read_line(protocol.max_line_bytes) catch :too_long { fail Refusal.too_long }
  }
}

// A status that's asked for after a spawned program has ended should show how it did.
fn wait_for_keepers() {
  deadline = Clock.monotonic() + keeper_wait
  while Shared.is_anyone_ending() and Clock.monotonic() < deadline and tasks.sleep(5ms) is :woke {}
}
