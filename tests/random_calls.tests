// Makes long runs of calls, both good and bad, on a Coordinator and on the plain Reference.

import random { Rng }
import timegrant { Coordinator, Delay, Input, Lookahead, Model, Refusal, Time, max_time }
import ./helpers { delayed, reason }
import ./reference { Reference }

// A run's times count up from `origin`, in units that are picked from `units`. So do its
// lookaheads and delays, from zero.
table Scale  | origin: Time  | units: List<Int> {
  small      | 0             | [1]
  last_ticks | max_time - 40 | [1]
  huge       | 0             | [max_time / 21]
  mixed      | 0             | [1, 1, 1, 1 << 31, max_time / 21, max_time / 3]
}

type Links = instant | delayed
type Lookaheads = fixed | changing

type Trial {
  rng: Rng,
  scale: Scale,
  links: Links,
  lookaheads: Lookaheads,
  real: Coordinator<Int>,
  plain: Reference,
  // These two are what the real one has said so far. They check it without the Reference.
  granted: Map<Text, Time> = Map(),
  promised: Map<Text, Int> = Map(),
  deliveries: Int = 0,
  deliveries_at_max_time: Int = 0,
  // The grants after which a model was held to a promise from before it shortened its lookahead.
  held_grants: Int = 0,
}

fn accepts(call: fn() fails Refusal) -> Bool {
  call() catch _ { return false }
  true
}

// It's usually a live model, and otherwise may be retired or unknown.
fn Trial.pick_name(edit self) -> Text {
  live = @plain.members.keys().filter(name => @plain.is_live(name))
  if @rng.chance(0.95) and @rng.choice(live) is some(name) { return name }
  "m{@rng.below(30)}"
}

fn Trial.pick_unit(edit self) -> Int { @scale.units[@rng.below(@scale.units.size)] }

// It's a few units from the model's last grant plus the delay, so that ties are common, and
// sometimes before it. One that would be out of range is the last time, or the tick after that.
fn Trial.pick_time(edit self, name: Str, delay: Delay = 0) -> Int {
  @pick_time_after(@granted.get(name) else @scale.origin, delay)
}

fn Trial.pick_time_after(edit self, base: Int, delay: Delay) -> Int {
  reach = if @rng.chance(0.2) { 40 } else { 5 }
  offset = i128(@rng.between(-1, reach)) * @pick_unit()
  time = offset + delay + base
  if time > max_time { max_time + @rng.below(2) } else { Int(max(time, 0)) }
}

fn Trial.pick_lookahead(edit self) -> Lookahead { @rng.below(4) * @pick_unit() }

fn Trial.pick_new_lookahead(edit self) -> Lookahead? {
  if @lookaheads is :changing and @rng.chance(0.6) { @pick_lookahead() } else { none }
}

fn Trial.pick_delay(edit self) -> Delay {
  if @links is :delayed { @pick_lookahead() } else { 0 }
}

// They may repeat each other or the model's plain inputs, with the same delay or another.
fn Trial.pick_delayed_inputs(edit self, names: [Text]) -> List<Input> {
  if @links is :instant { return [] }
  names.filter(_ => @rng.chance(0.4)).map(name => delayed(name, @pick_delay()))
}

fn Trial.admit(edit self) {
  names = List.filled_by(@rng.between(1, 4), _ => "m{@rng.below(30)}")
  var models = List<Model>()
  for name in names {
    neighbor = @pick_name()
    inputs = (names + [neighbor]).filter(_ => @rng.chance(0.3))
    lookahead = @pick_lookahead()
    start = min(@pick_time(neighbor), max_time)
    delayed_inputs = @pick_delayed_inputs(names + [neighbor])
    models.push(Model { name, lookahead, inputs, start, delayed_inputs })
  }

  expect accepts(() => @real.admit(models)) == @plain.admit(models)
}

fn Trial.connect(edit self) {
  (sender, receiver, delay) = (@pick_name(), @pick_name(), @pick_delay())
  is_accepted = accepts(() => @real.connect(sender, receiver, delay))
  expect is_accepted == @plain.connect(sender, receiver, delay)
}

fn Trial.retire(edit self) {
  name = @pick_name()
  if @plain.retire(name) is some(undelivered) {
    expect @real.retire(name) == undelivered
  } else {
    expect @real.retire(name) fails :retired(_) | :unknown_model(_)
  }
}

fn Trial.send(edit self, payload: Int) {
  sender = @pick_name()
  listeners = if @plain.is_live(sender) { @real.listeners(sender) } else { [] }
  receiver = if @rng.chance(0.9) and @rng.choice(listeners) is some(name) {
    name
  } else {
    @pick_name()
  }

  delay = @real.delay(sender, receiver) catch _ { 0 }  // With no link, any time is refused.

  // A promise that the sender is held to can be far past its last grant.
  time = if @lookaheads is :changing
      and @rng.chance(0.5)
      and @promised.get(sender) is some(promise) {
    @pick_time_after(promise, delay)
  } else {
    @pick_time(sender, delay)
  }

  is_accepted = accepts(() => @real.send(sender, receiver, time, payload))
  expect is_accepted == @plain.send(sender, receiver, time, payload)
  if is_accepted {
    expect time - @real.delay(sender, receiver) >= @promised[sender]
  } else if @plain.earliest_send(sender, receiver) is some(earliest) and time < earliest {
    expect reason(() => @real.send(sender, receiver, time, payload))
      == "{sender} can't send to {receiver} for {time}, as that link's earliest time is {earliest}"
  }
}

fn Trial.request(edit self, is_step: Bool) {
  name = @pick_name()
  time = @pick_time(name)
  lookahead = @pick_new_lookahead()
  is_accepted = accepts(() => {
    if is_step {
      @real.request_step(name, time, lookahead)
    } else {
      @real.request_next_event(name, time, lookahead)
    }
  })

  expect is_accepted == @plain.request(name, time, is_step, lookahead)
}

fn Trial.next_grant(edit self) {
  next = @real.next_grant()
  expect next == @plain.next_grant()
  grant = next else return
  if @granted.get(grant.model) is some(previous) {
    expect grant.time >= previous and grant.messages.all(message => message.time > previous)
  }

  @granted[grant.model] = grant.time
  @deliveries += grant.messages.size
  @deliveries_at_max_time += grant.messages.count(message => message.time == max_time)
  if @real.promise(grant.model) > grant.time + @real.lookahead(grant.model) { @held_grants += 1 }
}

fn Trial.check_every_model(edit self) {
  for name, member in @plain.members {
    expect @real.status(name) == @plain.status(name)
    if @plain.is_live(name) { expect @real.lookahead(name) == member.lookahead }
    expect @real.listeners(name) == @plain.listeners(name)
    for listener in @plain.listeners(name) {
      expect @real.delay(name, listener) == @plain.members[listener].inputs[name]
    }

    promise = @real.promise(name)
    expect promise == member.promise
    if @promised.put(name, promise) is some(previous) { expect promise >= previous }

    // Following the blame always ends at a model that can act, so there's no deadlock.
    var blamed: List<Text> = [name]
    while @real.status(blamed[blamed.size - 1]) is :waiting(wait) {
      expect not blamed.has(wait.neighbor) and @real.status(wait.neighbor) is not :retired
      blamed.push(wait.neighbor)
    }
  }
}

fn run_trial(seed: Int, scale: Scale, links: Links, lookaheads: Lookaheads) -> Trial {
  plain = Reference { skips_gaps: scale is :mixed }
  var trial = Trial {
    rng: random.new(seed),
    scale,
    links,
    lookaheads,
    real: Coordinator<Int>.new([]),
    plain,
  }

  while trial.plain.members.size < 3 { trial.admit() }
  for call in 0..500 {
    trial.check_every_model()
    match trial.rng.below(100) {
      0 => trial.admit()
      1 => trial.retire()
      2..=7 => trial.connect()
      8..=39 => trial.send(payload: call)
      40..=49 => trial.request(is_step: true)
      50..=74 => trial.request(is_step: false)
      else => trial.next_grant()
    }
  }

  trial
}

test "any run of calls keeps the rules, and agrees with classic null messages" {
  set_time_limit(120s)
  links = each(Links.all)
  lookaheads = each(Lookaheads.all)
  trials = List.filled_by(300, seed => run_trial(seed, :small, links, lookaheads))

  // Runs in which nearly every call was refused would show little.
  expect trials.sum(trial => trial.deliveries) > 3000
  held_grants = trials.sum(trial => trial.held_grants)
  expect if lookaheads is :fixed { held_grants == 0 } else { held_grants > 300 }
}

test "so does a run that reaches the last time, or has huge lookaheads" {
  set_time_limit(120s)
  scale = each(Scale.last_ticks, :huge, :mixed)
  links = each(Links.all)
  lookaheads = each(Lookaheads.all)
  trials = List.filled_by(300, seed => run_trial(seed, scale, links, lookaheads))
  expect trials.sum(trial => trial.deliveries) > 2000
  expect trials.sum(trial => trial.deliveries_at_max_time) > 50
}

// These seeds change with each `stet test --for`.
test "so does a run from any seed" (seed: Int, scale: Scale, links: Links, lookaheads: Lookaheads) {
  set_time_limit(120s)
  var trial = run_trial(seed, scale, links, lookaheads)
  trial.check_every_model()
}

test "after any run, a newcomer that starts at a model's earliest input can feed it" {
  set_time_limit(120s)
  var trial = run_trial(each(0..50), each(Scale.all), each(Links.all), each(Lookaheads.all))
  for name in trial.plain.members.keys() {
    if not trial.plain.is_live(name) {
      expect trial.real.earliest_input(name) fails :retired(_)
    } else if trial.granted.get(name) == max_time {
      expect trial.real.earliest_input(name) fails :past_max_time(_)
    } else {
      start = trial.real.earliest_input(name)
      trial.real.admit([Model { name: "new {name}", lookahead: 0, start }])
      trial.real.connect("new {name}", name)
    }
  }
}
