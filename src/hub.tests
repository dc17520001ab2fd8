// Compares the hub with a plain model of the rules, whose clock ticks an hour at a time.
import random
import tasks
import ./outcomes { Outcome }

const names: List<Text> = ["a", "b", "c"]

type Doing = absent | expected | working | asleep | listening | following | dead

// One of the model's departures, which are all kept, and known by their places in that list.
data Departure { who: Int, hour: Int, outcome: Outcome, is_heard: Bool = false }

data Following { target: Int, deadline: Int?, news: Int? = none }

data Person {
  doing: Doing = :absent,
  due: Int? = none,
  round: Int = 0,  // which of that hour's rounds it's due in
  mail: List<Message> = [],
  follows: Following? = none,
  process: OsProcess? = none,
  keeper: OsProcess? = none,
  stamp: Stamp? = none,
  is_signaled: Bool = false,
  has_exited: Bool = false,  // so `process` is its keeper
  parent: Text? = none,
  began_to_hold: Int = 0,  // in real seconds
}

data Connection {
  speaks_for: Int? = none,
  is_owner: Bool = false,
  has_spoken_for_anyone: Bool = false,
  is_waiting: Bool = false,  // for its participant to wake, or else for the clock to settle
  waits_for: Int? = none,    // or for this one to go
  is_killing: Bool = false,  // in a `kill`, and not a `wait`
}

// All that one step tells the daemon to do.
data Output {
  replies: Map<ClientId, Reply> = Map(),
  watches: List<OsProcess> = [],
  signaled: OsProcess? = none,  // whether or not the signal gets through
  log: List<Text> = [],
}

type Model {
  people: List<Person> = [Person {}, Person {}, Person {}],
  connections: Map<ClientId, Connection> = Map(),
  departures: List<Departure> = [],
  watched: List<OsProcess> = [],
  hour: Int = 0,
  round: Int = 0,  // the latest to have begun in this hour
  real_seconds: Int = 0,
  limit: Int? = none,
  must_reach_limit: Bool = false,
  stops_at_next_wake_up: Bool = false,
  output: Output = Output {},
}

fn moment(hour: Int) -> Moment { Moment.epoch() + 1h * hour }

fn number_of(name: Str) -> Int {
  names.find_where(each => each == name) else panic("no such name")
}

fn Model.ok(self) -> Reply { :ok(moment(@hour)) }

fn Model.hour_of(self, when: When) -> Int {
  hour = match when {
    :after(length) => @hour + length.seconds() / 3600
    :at(given) => given.seconds() / 3600
  }

  if hour >= hours_to_year_10000 { fail Refusal.too_far }
  hour
}

const hours_to_year_10000 = 70_389_528

fn Model.reply(edit self, client: ClientId, take reply: Reply) {
  @output.replies[client] = reply
  @connections[client].is_waiting = false
  @connections[client].waits_for = none
  @connections[client].is_killing = false
}

// Replies to whatever waits for that participant, or with none, to the testers that settle.
fn Model.end_waits(edit self, who: Int?, reply: Reply) {
  for client, connection in copy @connections {
    if connection.is_waiting and connection.speaks_for == who and connection.waits_for is none {
      @reply(client, reply)
    }
  }
}

fn Model.set_to_work(edit self, who: Int) {
  @people[who] = Person {
    ..@people[who],
    doing: :working,
    due: none,
    follows: none,
    began_to_hold: @real_seconds,
  }
}

fn Model.silence(edit self, who: Int) {
  @end_waits(who, :error(:has_left))
  for _, edit connection in @connections {
    if connection.speaks_for == who {
      connection = Connection { ..connection, speaks_for: none, is_owner: false }
    }
  }
}

fn Model.declare_dead(edit self, who: Int) {
  @silence(who)
  @set_to_work(who)
  @people[who].doing = :dead
}

fn Model.depart(edit self, who: Int, how: Outcome) {
  person = replace(edit @people[who], Person {})
  outcome = if person.is_signaled and how is :killed(9) | :unknown { Outcome.left } else { how }
  if person.doing is :expected { @output.log.push("\"{names[who]}\" is lost") }
  if person.mail.size > 0 {
    @output.log.push("\"{names[who]}\" never read {person.mail.size} of its messages")
  }

  @silence(who)
  news = @departures.size
  @departures.push(Departure { who, hour: @hour, outcome })
  for client, connection in copy @connections {
    if connection.waits_for == who {
      @reply(client, if connection.is_killing { @ok() } else { @tell(news) })
    }
  }

  for follower in 0..names.size {
    if @people[follower].follows?.target == who { @break_news(follower, news) }
  }
}

fn Model.tell(edit self, news: Int) -> Reply {
  @departures[news].is_heard = true
  :ended(moment(@hour), @departures[news].outcome)
}

fn Model.failures(self) -> List<Departure> {
  @departures.filter(each => not each.is_heard and each.outcome is not (:exited(0) | :lost | :left))
}

fn Model.has_failed(self, who: Int) -> Bool { @failures().any(failure => failure.who == who) }

// One that's already due keeps its round, and only the first news counts.
fn Model.break_news(edit self, who: Int, news: Int) {
  edit person = @people[who]
  if edit person.follows is some(following) and following.news is none { following.news = news }
  if person.due != @hour {
    person.due = @hour
    person.round = @round + 1
  }
}

fn Model.watch(edit self, who: Int, process: OsProcess) {
  @people[who].process = process
  if not @watched.has(process) {
    @watched.push(process)
    @output.watches.push(process)
  }
}

fn Model.limit_to(edit self, limit: Int?, must_reach: Bool = false) {
  if limit is some(hour) and hour < @hour { fail Refusal.past }
  @limit = limit
  @must_reach_limit = must_reach
  @stops_at_next_wake_up = false
}

fn Model.speaker(self, client: ClientId) -> Int {
  @connections[client].speaks_for else fail Refusal.not_joined
}

// The participant's name, or none for a tester.
fn Model.signature(self, client: ClientId) -> Text? {
  if not @connections[client].has_spoken_for_anyone { return none }
  if @people[@speaker(client)].doing is not :working { fail Refusal.not_busy }
  names[@speaker(client)]
}

fn Model.begin_wait(edit self, client: ClientId, doing: Doing, until: When?) -> Reply? {
  who = @speaker(client)
  due = until.map(when => @hour_of(when))
  if @people[who].doing is not :working { fail Refusal.not_busy }
  if due is some(hour) and hour < @hour { fail Refusal.past }
  if doing is :listening and not @people[who].mail.is_empty() {
    return :message(moment(@hour), @people[who].mail.remove(0))
  }

  round = if due == @hour { @round + 1 } else { 0 }
  @people[who] = Person { ..@people[who], doing, due, round }
  none
}

fn Model.wait(edit self, client: ClientId, target: Int, until: When?) -> Reply? {
  departure: Int? = if @people[target].doing is :absent {
    @departures.find_last_where(each => each.who == target) else fail Refusal.unknown_name
  } else {
    none
  }

  if @connections[client].speaks_for is some(who) {
    if who == target { fail Refusal.own_name }
    _ = @begin_wait(client, :following, until)
    @people[who].follows = Following { target, deadline: @people[who].due }
    if departure is some(news) { @break_news(who, news) }
    return none
  }

  if until is not none { fail Refusal.not_joined }
  if departure is some(news) { return @tell(news) }
  @connections[client].waits_for = target
  none
}

fn Model.kill(edit self, client: ClientId, who: Int, signal: SignalResult?) -> Reply? {
  if @signature(client) == names[who] { fail Refusal.kills_itself }
  person = @people[who]
  if person.doing is :absent {
    if not @departures.any(each => each.who == who) { fail Refusal.unknown_name }
    return @ok()
  }

  if person.keeper is none { fail Refusal.not_spawned }
  if person.doing is not :dead {
    @output.signaled = person.process
    if signal is not some(:sent | :already_ended) { fail Refusal.cannot_signal }
    @declare_dead(who)
    @people[who].is_signaled = signal == :sent
  }

  @connections[client].waits_for = who
  @connections[client].is_killing = true
  none
}

// Returns none if the connection has to wait.
fn Model.answer(edit self, client: ClientId, request: Request, findings: Findings) -> Reply? {
  is_participant = @connections[client].speaks_for is not none
  match request {
    :now => {}
    :status => return :status(Frozen.of(@status()))
    :join(name, stamp) | :act_as(name, stamp) => {
      who = number_of(name)
      doing = @people[who].doing
      if is_participant { fail Refusal.has_joined }
      if request is :join(_, _) {
        if doing is not (:absent | :expected) or @has_failed(who) { fail Refusal.name_taken }
        @people[who] = Person { mail: @people[who].mail, stamp }
        @set_to_work(who)
        if findings.caller is some(found) { @watch(who, found) }
      } else {
        is_for_another = stamp is some(given) and @people[who].stamp != given
        if doing is :absent | :dead or is_for_another { fail Refusal.unknown_name }
        if doing is :expected { fail Refusal.not_arrived }
      }

      is_owner = request is :join(_, _)
      @connections[client] = Connection { speaks_for: who, is_owner, has_spoken_for_anyone: true }
    }
    :detach => {
      if @people[@speaker(client)].process is none { fail Refusal.hidden_process }
      @connections[client].is_owner = false
    }
    :leave => @depart(@speaker(client), :left)
    :sleep(when) => return @begin_wait(client, :asleep, when)
    :receive(until) => return @begin_wait(client, :listening, until)
    :wait(name, until) => return @wait(client, number_of(name), until)
    :send(name, text) => {
      to = number_of(name)
      message = Message { sender: @signature(client), text }
      match @people[to].doing {
        :absent | :dead => fail Refusal.unknown_name
        :listening => {
          @end_waits(to, :message(moment(@hour), message))
          @set_to_work(to)
        }
        else => @people[to].mail.push(message)
      }
    }
    :announce(name) => {
      parent = @signature(client)
      if @people[number_of(name)].doing is not :absent { fail Refusal.name_taken }
      if @has_failed(number_of(name)) { fail Refusal.name_taken }
      @people[number_of(name)] = Person { doing: :expected, parent, began_to_hold: @real_seconds }
    }
    :watch(name, _) => if @people[number_of(name)].doing is :expected {
      match findings.child else :hidden {
        :found(found) => @watch(number_of(name), found)
        :ended => @depart(number_of(name), :lost)
        :hidden => fail Refusal.hidden_process
      }
    }
    :lost(name) => match @people[number_of(name)].doing {
      :absent => fail Refusal.unknown_name
      :expected => @depart(number_of(name), :lost)
      else => fail Refusal.has_arrived
    }
    :spawn(name, stamp) => {
      who = number_of(name)
      _ = @signature(client)
      if @people[who].doing is not :absent or @has_failed(who) { fail Refusal.name_taken }
      found = findings.caller else fail Refusal.hidden_process
      if findings.keeper is none { fail Refusal.hidden_process }
      @people[who] = Person { keeper: findings.keeper, stamp }
      @set_to_work(who)
      @watch(who, found)
    }
    :report(name, outcome) => {
      found = findings.caller else fail Refusal.hidden_process
      if @people[number_of(name)].keeper != found { fail Refusal.unknown_name }
      @depart(number_of(name), outcome)
    }
    :kill(name) => return @kill(client, number_of(name), findings.signal)
    :stop(when) => @limit_to(@hour_of(when))
    :resume => @limit_to(none)
    :step(to) => {
      limit = to.map(when => @hour_of(when))
      if is_participant { fail Refusal.not_tester }
      @limit_to(limit, must_reach: to is not none)
      @stops_at_next_wake_up = to is none
      return none
    }
    :settle => return if is_participant { :error(:not_tester) } else { none }
  }

  @ok()
}

fn Model.submit(edit self, client: ClientId, request: Request, findings: Findings) {
  reply = @answer(client, request, findings) catch refusal { Reply.error(refusal) }
  if reply is some(ready) { @reply(client, ready) } else { @connections[client].is_waiting = true }
}

fn Model.hang_up(edit self, client: ClientId, closer: Closer) {
  connection = @connections.swap_remove(client) else panic("it's open")
  who = connection.speaks_for else return
  if connection.is_waiting and not connection.is_killing { @set_to_work(who) }
  if not connection.is_owner { return }
  if closer is :peer { return @depart(who, :left) }
  @output.log.push("\"{names[who]}\" was cut off, and stays until it leaves or its process ends")
}

fn Model.put_back(edit self, client: ClientId, message: Message) {
  who = @connections[client].speaks_for else return
  if @people[who].doing is not :listening { return @people[who].mail.insert(0, message) }
  @end_waits(who, :message(moment(@hour), message))
  @set_to_work(who)
}

fn Model.end_process(edit self, process: OsProcess) {
  @watched.retain(each => each != process)
  for who in 0..names.size {
    person = @people[who]
    if person.process != process { continue }
    match (person.doing, person.keeper) {
      (:expected, _) => @depart(who, :lost)
      (_, none) => @depart(who, :left)
      (_, _) if person.has_exited => @depart(who, :unknown)
      (_, some(keeper)) => {
        @declare_dead(who)
        @people[who].has_exited = true
        @watch(who, keeper)
      }
    }
  }
}

fn Model.tick(edit self) {
  if @people.any(person => person.doing is :expected | :working | :dead) { return }
  began = @hour
  loop {
    round = @people.filter(person => person.due == @hour).map(person => person.round).min()
    if @people.find_where(person => person.due == @hour and person.round == round) is some(who) {
      @round = @people[who].round
      if @stops_at_next_wake_up and @hour > began { @limit_to(@hour) }
      reply = if @people[who].follows?.news is some(news) { @tell(news) } else { @ok() }
      @end_waits(who, reply)
      return @set_to_work(who)
    }

    has_somewhere_to_go = @must_reach_limit or @people.any(person => person.due is not none)
    if @limit == @hour or not has_somewhere_to_go { break }
    @hour += 1
    @round = 0
  }

  if @stops_at_next_wake_up { @limit_to(@hour) }
  count = @failures().size
  @end_waits(none, if count > 0 { :failed(moment(@hour), count) } else { @ok() })
}

fn Model.status(self) -> Status {
  var status = Status {
    now: moment(@hour),
    stop: @limit.map(moment),
    held_by: [],
    participants: [],
    failures: @failures().sorted_by(each => each.who).map(each => FailureEntry {
      name: names[each.who],
      at: moment(each.hour),
      outcome: each.outcome.describe(),
    }),
  }

  for who, person in @people {
    is_holding = person.doing is :expected | :working | :dead
    if is_holding { status.held_by.push(names[who]) }
    status.participants.push(Entry {
      name: names[who],
      state: match person.doing {
        :absent => continue
        :expected => :announced
        :working | :dead => :busy
        :asleep => :sleeping
        :listening => :receiving
        :following => :waiting
      },
      waits_for: person.follows.map(following => copy names[following.target]),
      until: (if person.follows is some(asked) { asked.deadline } else { person.due }).map(moment),
      held_ms: if is_holding { (@real_seconds - person.began_to_hold) * 1000 } else { none },
      pid: if person.doing is :dead { none } else { person.process?.pid },
      announced_by: person.parent,
      unread: person.mail.size,
    })
  }

  status
}

// Draws steps, and takes each in both.
type Trial {
  rng: random.Rng,
  hub: Hub = Hub.new(Moment.epoch()),
  model: Model = Model {},
  last_client: ClientId = 0,
}

// Two of these have the same pid, and several participants may share one.
fn Trial.draw_process(edit self) -> OsProcess {
  number = @rng.below(4)
  OsProcess { pid: 100 + number % 3, start_time: number }
}

fn Trial.draw_lookup(edit self) -> Lookup {
  match @rng.below(6) {
    0 => :hidden
    1 => :ended
    else => :found(@draw_process())
  }
}

// Every field is drawn for every request, so the hub has to ignore those that aren't for it.
fn Trial.draw_findings(edit self, request: Request) -> Findings {
  var findings = Findings {
    caller: @draw_lookup().process(),
    keeper: @draw_process(),
    child: if @rng.below(12) == 0 { none } else { @draw_lookup() },
    signal: match @rng.below(12) {
      0 => none
      1 => :failed
      2..=3 => :already_ended
      else => :sent
    },
  }

  if findings.keeper == findings.caller { findings.keeper = none }

  // Most reports come from the right keeper.
  if request is :report(name, _) and @model.people[number_of(name)].keeper is some(its) {
    if @rng.below(4) > 0 { findings.caller = its }
  }

  findings
}

fn Trial.draw_when(edit self) -> When {
  hours = match @rng.below(30) {
    0 => hours_to_year_10000
    1..=2 => -1
    else => @rng.below(4)
  }

  if @rng.below(2) == 0 { :after(1h * hours) } else { :at(moment(@model.hour + hours)) }
}

fn Trial.draw_request(edit self, is_for_participant: Bool) -> Request {
  name = names[@rng.below(names.size)]
  when = @draw_when()
  maybe_when: When? = if @rng.below(3) == 0 { none } else { when }
  stamp: Stamp? = if @rng.below(2) == 0 { none } else { @rng.below(2) }

  // Most of a participant's requests are waits, or someone would nearly always hold the clock.
  match @rng.below(if is_for_participant { 92 } else { 41 }) {
    0..=4 => :join(name, stamp)
    5..=9 => :act_as(name, stamp)
    10 => :announce(name)
    11..=12 => :watch(name, 1)
    13..=14 => :lost(name)
    15 => :stop(when)
    16..=17 => :resume
    18..=20 => :step(maybe_when)
    21 => :settle
    22 => :now
    23 => :status
    24 | 41 => :leave
    25 | 42..=43 => :detach
    26..=27 | 44..=50 => :send(name, "sent after {@model.real_seconds} s")
    28 | 51..=62 => :receive(maybe_when)
    29 => :wait(name, none)
    30 | 63..=72 => :wait(name, maybe_when)
    31..=32 => :spawn(name, stamp)
    33..=36 => :report(name, [Outcome.exited(0), :exited(1), :killed(9)][@rng.below(3)])
    38..=40 | 73 => :kill(name)
    else => :sleep(when)
  }
}

// A connection that's waiting sends nothing. Of the others, a busy participant's is the likeliest.
fn Trial.draw_client(edit self) -> ClientId {
  idle = @model.connections.filter((_, connection) => not connection.is_waiting)
  working = idle.filter((_, connection) => {
    connection.speaks_for is some(who) and @model.people[who].doing is :working
  })

  if @rng.below(2) == 0 and @rng.choice(working.keys()) is some(client) { return client }
  if @rng.below(3) > 0 and @rng.choice(idle.keys()) is some(client) { return client }
  @last_client += 1
  @model.connections[@last_client] = Connection {}
  @last_client
}

fn output_of(effects: [Effect]) -> Output {
  var output = Output {}
  for effect in effects {
    match effect {
      :reply(client, reply) => expect output.replies.put(client, reply) is none
      :watch(process) => output.watches.push(process)
      :log(line) => output.log.push("{line}")
    }
  }

  output
}

fn Trial.take_step(edit self) -> Output {
  _ = tasks.sleep(1s)
  @model.real_seconds += 1
  var signaled: OsProcess? = none
  effects = if @rng.below(20) == 0 {
    process = @draw_process()
    @model.end_process(process)
    @hub.process_ended(process)
  } else if @rng.below(30) == 0 {
    client = @draw_client()
    message = Message { sender: none, text: "put back after {@model.real_seconds} s" }
    @model.put_back(client, message)
    @hub.put_back(client, message)
  } else if @rng.below(40) < @model.connections.size {
    client = @model.connections.keys()[@rng.below(@model.connections.size)]
    closer: Closer = if @rng.below(5) == 0 { :daemon } else { :peer }
    @model.hang_up(client, closer)
    @hub.disconnect(client, closer)
  } else {
    client = @draw_client()
    request = @draw_request(@model.connections[client].speaks_for is not none)
    findings = @draw_findings(request)
    if request is :kill(name) { signaled = @hub.victim(client, name) }
    @model.submit(client, request, findings)
    @hub.submit(client, request, findings)
  }

  @model.tick()
  var output = output_of(effects), expected = replace(edit @model.output, Output {})
  output.signaled = signaled

  // Those who end with one process may be logged, and have their keepers watched, in any order.
  output.log.sort()
  expected.log.sort()
  output.watches.sort_by(each => each.start_time)
  expected.watches.sort_by(each => each.start_time)
  expect output == expected
  expect @hub.status() == @model.status()
  output
}

test "the hub does the same as a plain model" (seed: u64) {
  var trial = Trial { rng: random.new(seed) }
  for _ in 0..300 { _ = trial.take_step() }
}

test "a long comparison meets every refusal that the hub has, and moves the clock" {
  var trial = Trial { rng: random.new(1) }, refusals = Set<Refusal>(), messages = 0
  for _ in 0..6000 {
    for _, reply in trial.take_step().replies {
      if reply is :error(refusal) { refusals.add(refusal) }
      if reply is :message(_, _) { messages += 1 }
    }
  }

  // These come from the parser and the daemon.
  expect Refusal.all.filter(refusal => not refusals.has(refusal))
    == [:bad_request, :too_long, :bad_name, :bad_time, :bad_pid, :bad_message, :full]
  expect trial.model.hour >= 100 and messages >= 50
}

test "a process that the daemon can't see can be neither watched nor detached" {
  var hub = Hub.new(Moment.epoch())
  _ = hub.submit(0, :announce("child"), Findings {})
  expect hub.submit(1, :watch("child", 5), Findings { child: :hidden })
    == [:reply(1, :error(:hidden_process))]
  _ = hub.submit(2, :join("a", none), Findings {})
  expect hub.submit(2, :detach, Findings {}) == [:reply(2, :error(:hidden_process))]
  expect hub.status().held_by == ["a", "child"]
}

const program = OsProcess { pid: 10, start_time: 0 }
const its_keeper = OsProcess { pid: 9, start_time: 0 }
const from_program = Findings { caller: program, keeper: its_keeper }
const from_keeper = Findings { caller: its_keeper }

fn Hub.ask(edit self, client: ClientId, request: Request) -> Map<ClientId, Reply> {
  output_of(@submit(client, request, Findings {})).replies
}

test "a spawned program that dies asleep holds the clock until its outcome is known" {
  var hub = Hub.new(Moment.epoch(), is_stopped: true)
  _ = hub.submit(0, :spawn("kid", none), from_program)
  _ = hub.ask_in_order([
    (1, :act_as("kid", none)),
    (1, :sleep(:after(9h))),
    (2, :join("parent", none)),
  ])
  expect hub.ask(2, :wait("kid", none)).is_empty()
  expect hub.process_ended(program) == [:reply(1, :error(:has_left)), :watch(its_keeper)]
  expect hub.ask(3, :step(:after(5h))).is_empty()

  // What it left running can't free the clock, or hide the failure.
  expect hub.ask(1, each(Request.leave, :sleep(:after(1h))))[1] == :error(:not_joined)
  expect hub.ask(1, each(Request.act_as("kid", none), :send("kid", "")))[1] is :error(_)
  expect hub.ask(1, :lost("kid"))[1] == :error(:has_arrived)

  outcome = each(Outcome.killed(9), :unknown)
  effects = match outcome {
    :unknown => hub.process_ended(its_keeper)
    else => hub.submit(4, :report("kid", outcome), from_keeper)
  }

  expect output_of(effects).replies[2] == :ended(Moment.epoch(), outcome)
}

fn Hub.spawn_and_crash(edit self, name: Str) {
  expect @submit(0, :spawn(name, none), from_program).has(:reply(0, :ok(Moment.epoch())))
  _ = @submit(0, :report(name, :killed(9)), from_keeper)
}

test "a failure is heard only when a wait is answered with that very one" {
  var hub = Hub.new(Moment.epoch())
  killed = Reply.ended(Moment.epoch(), :killed(9))
  _ = hub.ask_in_order([
    (1, :join("busy", none)),
    (2, :join("parent", none)),
    (3, :act_as("parent", none)),
  ])
  hub.spawn_and_crash("kid")
  expect hub.ask(3, :wait("kid", none)).is_empty()
  if each(true, false) {
    // A tester hears it first, and the same happens again before the parent's turn.
    expect hub.ask(4, :wait("kid", none))[4] == killed
    hub.spawn_and_crash("kid")
    expect hub.ask(1, :leave)[3] == killed
  } else {
    _ = hub.disconnect(3, :peer)
    _ = hub.ask(1, :leave)
  }

  _ = hub.ask(2, :leave)
  expect hub.ask(4, :settle)[4] == :failed(Moment.epoch(), 1)
  expect hub.ask(4, :wait("kid", none))[4] == killed
  expect hub.ask(4, :settle)[4] == :ok(Moment.epoch())
}

// The kid sleeps on connection 1, and its parent waits for it on 2.
fn hub_with_sleeping_kid() -> Hub {
  var hub = Hub.new(Moment.epoch())
  _ = hub.submit(0, :spawn("kid", none), from_program)
  _ = hub.ask_in_order([
    (2, :join("parent", none)),
    (1, :act_as("kid", none)),
    (0, :stop(:after(0s))),
  ])
  _ = hub.ask_in_order([(1, :sleep(:after(1h))), (2, :wait("kid", none))])
  hub
}

test "a killed program holds the clock, and every kill waits, until its name has gone" {
  var hub = hub_with_sleeping_kid()
  expect hub.victim(3, "kid") == program
  expect hub.submit(3, :kill("kid"), Findings { signal: :sent }) == [:reply(1, :error(:has_left))]
  expect hub.ask(1, :leave)[1] == :error(:not_joined)
  expect hub.ask(4, :step(:after(5h))).is_empty()

  // Neither it nor its keeper is signaled by a second kill, and a kill's hang-up changes nothing.
  expect hub.victim(5, "kid") is none and hub.ask(5, :kill("kid")).is_empty()
  expect hub.process_ended(program) == [:watch(its_keeper)]
  expect hub.victim(6, "kid") is none and hub.ask(6, :kill("kid")).is_empty()
  expect hub.disconnect(3, :peer).is_empty()

  effects = if each(true, false) {
    hub.submit(7, :report("kid", :killed(9)), from_keeper)
  } else {
    hub.process_ended(its_keeper)
  }

  replies = output_of(effects).replies
  expect replies[5] == :ok(Moment.epoch()) and replies[6] == :ok(Moment.epoch())
  expect replies[2] == :ended(Moment.epoch(), :left) and not replies.has(3)
  expect hub.ask(2, :leave)[4] == :ok(moment(5))
}

test "a kill hides no failure that it didn't cause" {
  var hub = hub_with_sleeping_kid()
  _ = hub.disconnect(2, :peer)
  (signal, outcome) = each((SignalResult.already_ended, Outcome.killed(9)), (:sent, :killed(11)))
  _ = hub.submit(3, :kill("kid"), Findings { signal })
  expect hub.submit(4, :report("kid", outcome), from_keeper).has(:reply(3, :ok(moment(0))))
  expect hub.victim(3, "kid") is none and hub.ask(3, :kill("kid"))[3] == :ok(moment(0))
  expect hub.ask(3, :settle)[3] == :failed(moment(0), 1)
  expect hub.ask(3, :wait("kid", none))[3] == :ended(moment(0), outcome)
}

test "a program that can't be signaled carries on" {
  var hub = hub_with_sleeping_kid()
  expect hub.submit(3, :kill("kid"), Findings { signal: :failed })
    == [:reply(3, :error(:cannot_signal))]
  expect hub.ask(3, :resume)[1] == :ok(moment(1))
}

// Each has a connection whose number is its place in this list.
const cast: List<Text> = ["a", "b", "c", "d", "e"]

fn Hub.ask_in_order(edit self, moves: [(ClientId, Request)]) -> Map<ClientId, Reply> {
  var replies = Map<ClientId, Reply>()
  for (client, request) in moves {
    for to, reply in @ask(client, request) { replies[to] = reply }
  }

  replies
}

fn draw_move(edit rng: random.Rng, client: ClientId) -> Request {
  when = When.after(1h * rng.below(2))
  other = cast[(client + 1 + rng.below(cast.size - 1)) % cast.size]
  match rng.below(6) {
    0..=1 => :leave
    2 => :sleep(when)
    3 => :wait(other, none)
    else => :wait(other, when)
  }
}

test "the order of waking doesn't depend on whether a wait or a leave came first" (seed: u64) {
  var rng = random.new(seed), one = Hub.new(Moment.epoch()), other = Hub.new(Moment.epoch())
  for turn in 0..100 {
    // Some of those who have left come back, so that several are busy at once.
    for client, name in cast {
      if one.timeline.participants.has(name) or (turn > 0 and rng.below(2) == 0) { continue }
      expect one.submit(client, :join(name, none), Findings {})
        == other.submit(client, :join(name, none), Findings {})
    }

    var moves = List<(ClientId, Request)>()
    for client, name in cast {
      if one.timeline.activity(name) == :busy { moves.push((client, draw_move(edit rng, client))) }
    }

    replies = one.ask_in_order(moves)
    rng.shuffle(edit moves)
    expect other.ask_in_order(moves) == replies and other.status() == one.status()
  }
}
