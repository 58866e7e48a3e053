// Runs whole simulations in which several models hold grants at once, and their calls interleave.

import random { Rng }
import timegrant { Coordinator, Delay, Grant, Lookahead, Model, Time }
import ./helpers { declared_inputs, delayed }

const end_of_run = 60
const names: List<Text> = ["a", "b", "c", "d", "e"]

data Listener { name: Text, delay: Delay }
data Outgoing { receiver: Text, time: Time, payload: Int }
data Request { time: Time, lookahead: Lookahead? }
type Call = send(Outgoing) | step(Request) | next_event(Request) | retire

// Either all the models retire at the end of the run, or each does at a time of its own.
type Ending = together | staggered

type Outcome {
  histories: List<List<Grant<Int>>>,
  // The payloads that were refused, or handed back, because their receiver retired. They're sorted.
  missed: List<Int>,
  refusals: Int,
}

// All that a simulator does depends on all that it has received, and on the order of that.
type Simulator {
  model: Model,
  rng: Rng,
  retires_at: Time,
  changes_lookahead: Bool,
  history: List<Grant<Int>> = [],
  calls: Deque<Call> = Deque(),
}

fn Simulator.plan_calls(edit self, grant: Grant<Int>, promise: Int, listeners: [Listener]) {
  if not @changes_lookahead { expect promise == grant.time + @model.lookahead }
  @history.push(grant)
  for message in grant.messages { @rng = random.new(@rng.below(1 << 30) + message.payload) }
  for _ in 0..2 {
    Listener { name: receiver, delay } = @rng.choice(listeners) else break
    time = promise + delay + @rng.below(3)
    if time <= end_of_run {
      @calls.push_back(:send(Outgoing { receiver, time, payload: @rng.below(1 << 30) }))
    }
  }

  if grant.time == @retires_at { return @calls.push_back(:retire) }
  next = min(grant.time + @rng.between(1, 9), @retires_at)
  request = Request { time: next, lookahead: @pick_new_lookahead() }
  @calls.push_back(if @rng.chance(0.3) { :step(request) } else { :next_event(request) })
}

// Only a model that began with no lookahead goes back to none, so no request is refused for a loop.
fn Simulator.pick_new_lookahead(edit self) -> Lookahead? {
  if @changes_lookahead and @rng.chance(0.5) {
    @rng.between(min(@model.lookahead, 1), 9)
  } else {
    none
  }
}

// A model with no lookahead has a delay on each link from itself or a later one, so no loop's total
// is zero.
fn random_models(edit rng: Rng, has_delays: Bool) -> List<Model> {
  var models = List<Model>()
  for index, name in names {
    lookahead = rng.below(3)
    candidates = if lookahead == 0 { names[..index] } else { names[..] }
    inputs = candidates.filter(_ => rng.chance(0.6))
    others = names.filter(other => has_delays and not inputs.has(other) and rng.chance(0.6))
    delayed_inputs = others.map(other => delayed(other, rng.between(1, 9)))
    models.push(Model { name, lookahead, inputs, delayed_inputs })
  }

  models
}

fn listeners_of(models: [Model], sender: Str) -> List<Listener> {
  models.filter_map(model => {
    inputs = declared_inputs(model)
    input = try inputs.first_where(each => each.name == sender)
    Listener { name: model.name, delay: input.delay }
  })
}

// `luck` decides the order of setup, and who gets to make each call.
fn run(models: [Model], ending: Ending, changes_lookahead: Bool, edit luck: Rng) -> Outcome {
  var simulators = Map<Text, Simulator>(), shuffled = copy models, in_flight = 0
  var missed = List<Int>(), refusals = 0
  for seed, model in models {
    retires_at = if ending is :together { end_of_run } else { end_of_run - 7 * seed }
    simulators[model.name] = Simulator {
      model,
      rng: random.new(seed),
      retires_at,
      changes_lookahead,
    }
  }

  luck.shuffle(edit shuffled)

  var coordinator = Coordinator<Int>.new(shuffled)
  loop {
    while coordinator.next_grant() is some(grant) {
      promise = coordinator.promise(grant.model)
      simulators[grant.model].plan_calls(grant, promise, listeners_of(models, grant.model))
      in_flight -= grant.messages.size
    }

    name = luck.choice(names.filter(each => simulators[each].calls.size > 0)) else break
    match simulators[name].calls.pop_front() else panic("it was chosen for having a call") {
      :send(outgoing) => {
        coordinator.send(
          name, outgoing.receiver, outgoing.time, outgoing.payload,
        ) catch :retired(_) {
          missed.push(outgoing.payload)
          refusals += 1
          continue
        }

        in_flight += 1
      }
      :step(request) => coordinator.request_step(name, request.time, request.lookahead)
      :next_event(request) => coordinator.request_next_event(name, request.time, request.lookahead)
      :retire => {
        undelivered = coordinator.retire(name)
        missed += undelivered.map(message => message.payload)
        in_flight -= undelivered.size
      }
    }
  }

  expect names.all(name => coordinator.status(name) is :retired)
  expect in_flight == 0
  histories = simulators.map((_, simulator) => simulator.history)
  Outcome { histories, missed: missed.sorted(), refusals }
}

test "a run finishes with the same grants and messages, whichever simulators are faster" {
  set_time_limit(120s)
  var rng = random.new(each(0..100))
  models = random_models(edit rng, has_delays: each(false, true))
  changes_lookahead = each(false, true)
  first = run(models, :together, changes_lookahead, edit rng)
  expect first.missed.is_empty()
  for _ in 0..5 {
    expect run(models, :together, changes_lookahead, edit rng) == first
  }
}

test "when models retire midway, speed only decides whether a message is refused or handed back" {
  set_time_limit(120s)
  has_delays = each(false, true)
  changes_lookahead = each(false, true)
  var races = 0
  for seed in 0..100 {
    var rng = random.new(seed)
    models = random_models(edit rng, has_delays)
    first = run(models, :staggered, changes_lookahead, edit rng)
    for _ in 0..5 {
      other = run(models, :staggered, changes_lookahead, edit rng)
      expect other.histories == first.histories and other.missed == first.missed
      if other.refusals != first.refusals { races += 1 }
    }
  }

  // Runs in which no send raced with a retirement would show little.
  expect races > 50
}
