// Serves the Unix socket, with a task for each connection.
import net
import tasks
import server/listener
import ./findings { Findings }
import ./hub { ClientId, Closer, Effect, Hub, is_killing }
import ./processes { OsProcess, SignalResult }
import ./protocol { Reply, Request }
import ./refusal { Refusal }
import ./room { Room }

// A participant may be silent, or leave its replies unread, for as long as it's busy.
const options: listener.Options = listener.Options {
  idle_timeout: forever,
  write_timeout: forever,
  evict_when_full: :never,
  shutdown_timeout: 1s,
  // A line such as `send a HTTP/2` isn't from a browser, which can't reach this socket.
  http: true,
}

// Even after `catch_up`, a hang-up or an exit may be on its way. So if another's name or wait is in
// a request's way, that has this long to go.
const obstacle_wait = 250ms

// A status waits this long for a keeper to say how its program ended.
const keeper_wait = 250ms

const goodbye_wait = 500ms
const watchers_per_batch = 64

const reply_ready = tasks.Notify.new()
const watch_added = tasks.Notify.new()
const watcher_wanted = tasks.Notify.new()

shared port Shared = State {
  connect,
  room,
  has_room_for,
  submit,
  disconnect,
  owns_busy_participant,
  has_busy_participant_in,
  is_anyone_ending,
  has_reply,
  reply_to_write,
  mark_message_written,
  watch_count,
  next_watch,
  process_ended,
}

type State {
  hub: Hub,
  last_client: ClientId = 0,
  clients: Set<ClientId> = Set(),
  replies: Map<ClientId, Reply> = Map(),
  new_watches: List<OsProcess> = [],
}

fn State.connect(edit self) -> ClientId {
  @last_client += 1
  @clients.add(@last_client)
  @last_client
}

fn State.room(self) -> Room { Room { connection_count: @clients.size } }

fn State.has_room_for(self, request: Request, findings: Findings) -> Bool {
  @room().for_request(@hub, request, findings)
}

fn State.submit(edit self, client: ClientId, request: Request, findings: Findings) {
  // Only a `kill`'s victim is signaled, and that `kill` isn't then refused.
  claim before ProcessControl.signal_exact(pid, start_time, signal) {
    request is :kill(name)
      and (old @hub).victim(client, name) is some(victim)
      and (pid, start_time, signal) == (victim.pid, victim.start_time, :kill)
  }

  claim if ProcessControl.signal_exact returned :done { is_killing(@hub, client) }

  // Nothing may come between the signal and the hub's hearing of it, so it's sent from here.
  signal: SignalResult? = match request {
    :kill(name) if @hub.victim(client, name) is some(victim) => processes.kill(victim)
    else => none
  }

  @apply(@hub.submit(client, request, Findings { ..findings, signal }))
}

// If the daemon cut the connection off before its message was written, that goes back in the inbox.
fn State.disconnect(edit self, client: ClientId, closer: Closer) {
  if @replies.swap_remove(client) is some(:message(_, unwritten)) and closer is :daemon {
    @apply(@hub.put_back(client, unwritten))
  }

  @apply(@hub.disconnect(client, closer))
  @clients.swap_remove(client)
}

fn State.owns_busy_participant(self, client: ClientId) -> Bool {
  @hub.owns_busy_participant(client)
}

fn State.has_busy_participant_in(self, process: OsProcess) -> Bool {
  @hub.has_busy_participant_in(process)
}

fn State.is_anyone_ending(self) -> Bool { @hub.is_anyone_ending() }

fn State.has_reply(self, client: ClientId) -> Bool { @replies.has(client) }

// Removes the reply, unless it's a message. That stays until `mark_message_written`, in case its
// task is stopped for want of memory.
fn State.reply_to_write(edit self, client: ClientId) -> Reply? {
  if @replies.get(client) is some(:message(_, _)) { return @replies.get(client) }
  @replies.swap_remove(client)
}

fn State.mark_message_written(edit self, client: ClientId) { @replies.swap_remove(client) }

fn State.watch_count(self) -> Int { @hub.watch_count() }

fn State.next_watch(edit self) -> OsProcess? { @new_watches.pop() }

fn State.process_ended(edit self, process: OsProcess) { @apply(@hub.process_ended(process)) }

fn State.apply(edit self, take effects: List<Effect>) {
  claim never panics

  for effect in take effects {
    match take effect {
      :reply(client, reply) => {
        @replies[client] = reply
        reply_ready.derive(client).wake_all()
      }
      :watch(process) => {
        @new_watches.push(process)
        watch_added.wake_all()
        watcher_wanted.wake_one()
      }
      :log(line) => Log.line(line)
    }
  }
}

// Runs until SIGTERM. Returns false if it couldn't listen.
pub fn serve(socket: Path, take hub: Hub) -> Bool {
  _ = ProcessControl.umask(0o077)  // Only this user can connect to the socket.
  with Shared = State { hub } {
    listener.serve(
      net.socket_at(socket),
      0,
      options,
      _ => Console.line("listening on {socket.display()}"),
      connection => handle_connection(edit connection),
      say_goodbye,
      background: () => add_watchers(0),
    )
  }
}

fn say_goodbye(socket: net.Conn, reason: listener.EndReason) {
  if reason is :full { _ = Net.write(socket, protocol.format_refusal(:full)) }
}

// Keeps a task for each watched process. These are main's own tasks, and not a pool's, since the
// runtime stops those when memory is short and an end would then never be noticed.
// allow(may-not-terminate): it goes a level deeper only for another batch of watched processes.
fn add_watchers(watcher_count: Int) {
  if not watch_added.wait_until(() => Shared.watch_count() > watcher_count) { return }
  _ = tasks.all(
    () => tasks.each_index(watchers_per_batch, _ => watch_processes()),
    () => add_watchers(watcher_count + watchers_per_batch),
  )
}

fn watch_processes() {
  while watcher_wanted.wait_for_item(() => Shared.next_watch()) is :ok(process) {
    if processes.wait_for_end(process) { end_process(process) }
  }
}

fn end_process(process: OsProcess) {
  if Shared.has_busy_participant_in(process) { catch_up() }  // Its last requests go first.
  Shared.process_ended(process)
}

// A task may read its socket before the others hear of what reached theirs sooner. So before
// anything that could move the time or hand over a message, this lets them see to the hang-ups and
// exits that came first. A sleep of 0s wouldn't do, since it doesn't ask the system for news.
fn catch_up() { _ = tasks.sleep(1us) }

// Unless the peer hangs up, the cleanup runs, even if the task is stopped for want of memory.
unique type Session { client: ClientId } cleanup end_session(client, :daemon)

// A shutdown closes every connection, which isn't worth a line in the log for each.
fn end_session(client: ClientId, closer: Closer) {
  if not listener.is_stopping() { Shared.disconnect(client, closer) }
}

fn handle_connection(edit connection: listener.Connection) {
  session = Session { client: Shared.connect() }
  if not Shared.room().for_connection() { return turn_away(edit connection) }
  answer_requests(edit connection, session.client) catch reason {
    if reason is :closed | :aborted {
      if Shared.owns_busy_participant(session.client) { catch_up() }
      end_session(session.client, :peer)
      session.cancel_cleanup()
    }

    fail reason
  }
}

// A client that can't send its request may never read the refusal, so it's given a moment. The
// listener would wait for any number of them, and that takes as much memory as serving them.
fn turn_away(edit connection: listener.Connection) {
  say_goodbye(connection.socket, :full)
  if Shared.room().for_goodbye() {
    tasks.limit_waits(goodbye_wait, () => connection.skip_line()) catch _ {}
  }

  Net.close(connection.socket)
}

// A task can be stopped at a plain call of `mark_message_written`, and the message would then be
// read twice. A cleanup runs even so, and before the session's.
unique type WrittenMessage { client: ClientId } cleanup Shared.mark_message_written(client)

// A bad line doesn't end the connection, since a participant needs it.
fn answer_requests(edit connection: listener.Connection, client: ClientId) {
  loop {
    connection.mark_idle()
    reply = answer_next_request(edit connection, client)
    send_reply(edit connection, client, reply)
  }
}

fn send_reply(edit connection: listener.Connection, client: ClientId, reply: Reply) {
  protocol.write_reply(reply, piece => connection.send(piece))
  if reply is :message(_, _) {
    connection.flush()
    _written = WrittenMessage { client }
  }
}

fn read_request(edit connection: listener.Connection) -> Request {
  has_caught_up = connection.buffered().has('\n')  // It came with the request before.
  line = read_line(edit connection) catch Refusal(refusal) {
    connection.skip_line()
    catch_up()
    fail refusal
  }

  if not has_caught_up { catch_up() }
  protocol.parse_request(line)
}

fn read_line(edit connection: listener.Connection) -> List<u8> {
  connection.read_line(room.short_line_bytes) catch :too_long {
    if not room.for_long_request() { fail Refusal.full }
    connection.read_line(protocol.max_line_bytes) catch :too_long { fail Refusal.too_long }
  }
}

fn answer_next_request(edit connection: listener.Connection, client: ClientId) -> Reply {
  request = read_request(edit connection) catch Refusal(refusal) { return :error(refusal) }
  if request is :status { wait_for_keepers() }

  findings = Findings.gather(connection.socket, request)
  deadline = Clock.monotonic() + obstacle_wait
  loop {
    if not Shared.has_room_for(request, findings) { return :error(:full) }
    Shared.submit(client, request, findings)
    reply = wait_for_reply(edit connection, client)
    is_in_the_way = reply is :error(:name_taken | :not_busy)
    if not is_in_the_way or Clock.monotonic() >= deadline or tasks.sleep(5ms) is not :woke {
      return reply
    }
  }
}

// A status that's asked for after a spawned program has ended should show how it did.
fn wait_for_keepers() {
  deadline = Clock.monotonic() + keeper_wait
  while Shared.is_anyone_ending() and Clock.monotonic() < deadline and tasks.sleep(5ms) is :woke {}
}

fn wait_for_reply(edit connection: listener.Connection, client: ClientId) -> Reply {
  loop {
    // A test's programs are often killed along with the daemon, and whatever they do on their way
    // out mustn't wake the sleepers.
    if listener.is_stopping() { fail listener.EndReason.draining }
    if Shared.reply_to_write(client) is some(reply) { return reply }
    connection.flush()

    // SIGTERM doesn't end this wait, so it's taken in short pieces.
    outcome = connection.wait_for(reply_ready.derive(client), 250ms, () => Shared.has_reply(client))
    if outcome is :peer_closed {
      if not listener.is_stopping() { send_any_outcome(edit connection, client) }
      fail listener.EndReason.closed
    }
  }
}

// An outcome that's ready counts as heard, and a `wait` that has timed out is still reading.
fn send_any_outcome(edit connection: listener.Connection, client: ClientId) {
  if Shared.reply_to_write(client) is some(reply) and reply is :ended(_, _) {
    send_reply(edit connection, client, reply)
    connection.flush()
  }
}
