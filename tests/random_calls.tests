// Makes long runs of calls, both good and bad, on a Coordinator and on the plain Reference.

import random { Rng }
import timegrant { Coordinator, Message, Model, Refusal, Time }
import ./reference { Reference }

type Trial {
  rng: Rng,
  real: Coordinator<Int>,
  plain: Reference = Reference {},
  // These two are what the real one has said so far. They check it without the Reference.
  granted: Map<Text, Time> = Map(),
  promised: Map<Text, Int> = Map(),
  deliveries: Int = 0,
}

fn accepts(call: fn() fails Refusal) -> Bool {
  call() catch _ { return false }
  true
}

// It's usually a live model, and otherwise may be retired or unknown.
fn Trial.pick_name(edit self) -> Text {
  live = @plain.members.keys().filter(name => @plain.is_live(name))
  if @rng.chance(0.95) and @rng.choice(live) is some(name) { return name }
  "m{@rng.below(30)}"
}

// It's near the model's last grant, so that ties are common, and sometimes before it.
fn Trial.pick_time(edit self, name: Str) -> Time {
  reach = if @rng.chance(0.2) { 40 } else { 5 }
  max((@granted.get(name) else 0) + @rng.between(-1, reach), 0)
}

fn Trial.admit(edit self) {
  names = List.filled_by(@rng.between(1, 4), _ => "m{@rng.below(30)}")
  var models = List<Model>()
  for name in names {
    neighbor = @pick_name()
    inputs = (names + [neighbor]).filter(_ => @rng.chance(0.3))
    models.push(Model { name, lookahead: @rng.below(4), inputs, start: @pick_time(neighbor) })
  }

  expect accepts(() => @real.admit(models)) == @plain.admit(models)
}

fn Trial.connect(edit self) {
  (sender, receiver) = (@pick_name(), @pick_name())
  is_accepted = accepts(() => @real.connect(sender, receiver))
  expect is_accepted == @plain.connect(sender, receiver)
}

fn Trial.retire(edit self) {
  name = @pick_name()
  if @plain.retire(name) is some(undelivered) {
    expect @real.retire(name) == undelivered
  } else {
    expect @real.retire(name) fails :retired(_) | :unknown_model(_)
  }
}

fn Trial.send(edit self, payload: Int) {
  sender = @pick_name()
  listeners = if @plain.is_live(sender) { @real.listeners(sender) } else { [] }
  receiver = if @rng.chance(0.9) and @rng.choice(listeners) is some(name) {
    name
  } else {
    @pick_name()
  }

  time = @pick_time(sender)
  is_accepted = accepts(() => @real.send(sender, receiver, time, payload))
  expect is_accepted == @plain.send(receiver, Message { time, sender, payload })
  if is_accepted { expect time >= @promised[sender] }
}

fn Trial.request(edit self, is_step: Bool) {
  name = @pick_name()
  time = @pick_time(name)
  is_accepted = accepts(() => {
    if is_step { @real.request_step(name, time) } else { @real.request_next_event(name, time) }
  })

  expect is_accepted == @plain.request(name, time, is_step)
}

fn Trial.next_grant(edit self) {
  next = @real.next_grant()
  expect next == @plain.next_grant()
  grant = next else return
  if @granted.get(grant.model) is some(previous) {
    expect grant.time >= previous and grant.messages.all(message => message.time > previous)
  }

  @granted[grant.model] = grant.time
  @deliveries += grant.messages.size
}

fn Trial.check_every_model(edit self) {
  for name, member in @plain.members {
    expect @real.status(name) == @plain.status(name)
    promise = @real.promise(name)
    expect promise == member.promise
    if @promised.put(name, promise) is some(previous) { expect promise >= previous }

    // Following the blame always ends at a model that can act, so there's no deadlock.
    var blamed: List<Text> = [name]
    while @real.status(blamed[blamed.size - 1]) is :waiting(wait) {
      expect not blamed.has(wait.neighbor) and @real.status(wait.neighbor) is not :retired
      blamed.push(wait.neighbor)
    }
  }
}

// Returns how many messages were delivered.
fn run_trial(seed: Int) -> Int {
  var trial = Trial { rng: random.new(seed), real: Coordinator<Int>.new([]) }
  while trial.plain.members.size < 3 { trial.admit() }
  for call in 0..500 {
    trial.check_every_model()
    match trial.rng.below(100) {
      0 => trial.admit()
      1 => trial.retire()
      2..=7 => trial.connect()
      8..=39 => trial.send(payload: call)
      40..=49 => trial.request(is_step: true)
      50..=74 => trial.request(is_step: false)
      else => trial.next_grant()
    }
  }

  trial.deliveries
}

test "any run of calls keeps the rules, and agrees with classic null messages" {
  set_time_limit(120s)
  var deliveries = 0
  for seed in 0..300 { deliveries += run_trial(seed) }

  // Runs in which nearly every call was refused would show little.
  expect deliveries > 3000
}
