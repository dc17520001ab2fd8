// Compares the hub with a plain model of the rules, whose clock ticks an hour at a time.
import random

const names: [Str; 3] = ["a", "b", "c"]

type Doing = absent | expected | working | asleep | listening

data Person {
  doing: Doing = :absent,
  due: Int? = none,
  mail: List<Message> = [],
  waits_on: ClientId = 0,
}

type Model {
  people: List<Person> = [Person {}, Person {}, Person {}],
  hour: Int = 0,
  limit: Int? = none,
  must_reach_limit: Bool = false,
  stops_at_next_wake_up: Bool = false,
  steppers: List<ClientId> = [],
  replies: Map<ClientId, Reply> = Map(),
}

fn moment(hour: Int) -> Moment { Moment.epoch() + 1h * hour }

fn Model.ok(edit self, client: ClientId) { @replies[client] = :ok(moment(@hour)) }

fn Model.refuse(edit self, client: ClientId, why: Refusal) { @replies[client] = :error(why) }

fn Model.wake(edit self, who: Int, take reply: Reply) {
  @replies[@people[who].waits_on] = reply
  @people[who] = Person { doing: :working, mail: @people[who].mail }
}

fn Model.depart(edit self, who: Int) {
  if @people[who].doing is :asleep | :listening { @refuse(@people[who].waits_on, :has_left) }
  @people[who] = Person {}
}

fn Model.limit_to(edit self, limit: Int?, must_reach: Bool = false) {
  @limit = limit
  @must_reach_limit = must_reach
  @stops_at_next_wake_up = false
}

fn Model.tick(edit self) {
  if @people.any(person => person.doing is :expected | :working) { return }
  began = @hour
  loop {
    if @people.find_where(person => person.due == @hour) is some(who) {
      if @stops_at_next_wake_up and @hour > began { @limit_to(@hour) }
      return @wake(who, :ok(moment(@hour)))
    }

    has_somewhere_to_go = @must_reach_limit or @people.any(person => person.due is not none)
    if @limit == @hour or not has_somewhere_to_go { break }
    @hour += 1
  }

  if @stops_at_next_wake_up { @limit_to(@hour) }
  for stepper in replace(edit @steppers, []) { @ok(stepper) }
}

// Takes each step in both. A request has a connection of its own, as a command's does.
type Trial {
  hub: Hub = Hub.new(Timeline.new(Moment.epoch())),
  model: Model = Model {},
  owners: [ClientId; 3] = [0, 0, 0],
  client: ClientId = 0,
  replies: Map<ClientId, Reply> = Map(),
}

fn process_of(who: Int) -> OsProcess { OsProcess { pid: 100 + who, start_time: 1 } }

fn Trial.record(edit self, effects: [Effect]) {
  for effect in effects {
    if effect is :reply(client, reply) { expect @replies.put(client, reply) is none }
  }
}

fn Trial.submit(edit self, request: Request, process: Lookup = :hidden) {
  @record(@hub.submit(@client, request, process))
}

// Returns false, having checked the refusal, if that participant can't act now.
fn Trial.submit_as(edit self, who: Int, request: Request) -> Bool {
  doing = @model.people[who].doing
  @submit(:act_as(names[who]))
  match doing {
    :absent => @model.refuse(@client, :unknown_name)
    :expected => @model.refuse(@client, :not_arrived)
    :working | :asleep | :listening => {
      expect @replies.swap_remove(@client) == :ok(moment(@model.hour))
      @submit(request)
      if doing is not :working { @model.refuse(@client, :not_busy) }
    }
  }

  doing is :working
}

fn Trial.arrive(edit self, who: Int, is_announcement: Bool) {
  doing = @model.people[who].doing
  @submit(
    if is_announcement { :announce(names[who]) } else { :join(names[who]) },
    :found(process_of(who)),
  )
  if doing is not :absent and (is_announcement or doing is not :expected) {
    return @model.refuse(@client, :name_taken)
  }

  @model.people[who].doing = if is_announcement { :expected } else { :working }
  if not is_announcement { @owners[who] = @client }
  @model.ok(@client)
}

fn Trial.report_lost(edit self, who: Int) {
  @submit(:lost(names[who]))
  match @model.people[who].doing {
    :absent => @model.refuse(@client, :unknown_name)
    :expected => {
      @model.depart(who)
      @model.ok(@client)
    }
    else => @model.refuse(@client, :has_arrived)
  }
}

fn Trial.die(edit self, who: Int, is_noticed_by_process: Bool) {
  @record(
    if is_noticed_by_process {
      @hub.process_ended(process_of(who))
    } else {
      @hub.disconnect(@owners[who])
    }
  )
  if @model.people[who].doing is not :expected { @model.depart(who) }
}

fn Trial.interrupt(edit self, who: Int) {
  person = @model.people[who]
  if person.doing is not (:asleep | :listening) { return }
  @record(@hub.disconnect(person.waits_on))
  @model.people[who] = Person { doing: :working, mail: person.mail }
}

fn Trial.sleep(edit self, who: Int, hours: Int) {
  if not @submit_as(who, :sleep(:after(1h * hours))) { return }
  edit person = @model.people[who]
  person = Person { doing: :asleep, due: @model.hour + hours, mail: person.mail, waits_on: @client }
}

fn Trial.receive(edit self, who: Int, hours: Int?) {
  due = hours.map(count => @model.hour + count)
  if not @submit_as(who, :receive(due.map(hour => When.at(moment(hour))))) { return }
  if @model.people[who].mail.is_empty() {
    @model.people[who] = Person { doing: :listening, due, waits_on: @client }
  } else {
    @model.replies[@client] = :message(moment(@model.hour), @model.people[who].mail.remove(0))
  }
}

fn Trial.send(edit self, who: Int, to: Int) {
  message = Message { sender: names[who], text: "number {@client}" }
  if not @submit_as(who, :send(names[to], message.text)) { return }
  match @model.people[to].doing {
    :absent => return @model.refuse(@client, :unknown_name)
    :listening => @model.wake(to, :message(moment(@model.hour), message))
    else => @model.people[to].mail.push(message)
  }

  @model.ok(@client)
}

fn Trial.stop_or_resume(edit self, hours: Int?) {
  @submit(if hours is some(count) { :stop(:after(1h * count)) } else { :resume })
  @model.limit_to(hours.map(count => @model.hour + count))
  @model.ok(@client)
}

fn Trial.step(edit self, hours: Int?) {
  @submit(:step(hours.map(count => When.after(1h * count))))
  @model.limit_to(hours.map(count => @model.hour + count), must_reach: hours is not none)
  @model.stops_at_next_wake_up = hours is none
  @model.steppers.push(@client)
}

test "the hub gives the same replies as a plain model" (seed: u64) {
  var trial = Trial {}, rng = random.new(seed)
  for _ in 0..300 {
    trial.client += 1
    who = rng.below(3)
    hours = rng.below(4)
    maybe_hours: Int? = if rng.below(3) == 0 { none } else { hours }

    // Most steps are waits, or someone would nearly always hold the clock.
    match rng.below(32) {
      0..=3 => trial.arrive(who, is_announcement: false)
      4 => trial.arrive(who, is_announcement: true)
      5 => trial.report_lost(who)
      6 => trial.die(who, is_noticed_by_process: hours < 2)
      7 => trial.interrupt(who)
      8..=9 => trial.stop_or_resume(maybe_hours)
      10..=12 => trial.step(maybe_hours)
      13..=17 => trial.send(who, rng.below(3))
      18..=24 => trial.receive(who, maybe_hours)
      else => trial.sleep(who, hours)
    }

    trial.model.tick()
    expect replace(edit trial.replies, Map()) == replace(edit trial.model.replies, Map())

    status = trial.hub.status()
    holders = [0, 1, 2].filter(each => trial.model.people[each].doing is :expected | :working)
    expect status.now == moment(trial.model.hour)
    expect status.held_by == holders.map(each => "{names[each]}")
  }
}

test "a process that the daemon can't see can be neither watched nor detached" {
  var trial = Trial {}
  trial.submit(:announce("child"))
  trial.client = 1
  trial.submit(:watch("child", 5), :hidden)
  trial.client = 2
  trial.submit(:join("a"), :hidden)
  trial.replies.swap_remove(2)
  trial.submit(:detach)
  expect trial.replies[1] == :error(:hidden_process) and trial.replies[2] == :error(:hidden_process)
  expect trial.hub.status().held_by == ["a", "child"]
}
