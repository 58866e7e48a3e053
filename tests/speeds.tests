// Runs whole simulations in which several models hold grants at once, and their calls interleave.

import random { Rng }
import timegrant { Coordinator, Grant, Model, Time }

const end_of_run = 60
const names: List<Text> = ["a", "b", "c", "d", "e"]

data Outgoing { receiver: Text, time: Time, payload: Int }
type Call = send(Outgoing) | step(Time) | next_event(Time) | retire

// Either all the models retire at the end of the run, or each does at a time of its own.
type Ending = together | staggered

type Outcome {
  histories: List<List<Grant<Int>>>,
  // The payloads that were refused, or handed back, because their receiver retired. They're sorted.
  missed: List<Int>,
  refusals: Int,
}

// All that a simulator does depends on all that it has received, and on the order of that.
type Simulator {
  model: Model,
  rng: Rng,
  retires_at: Time,
  history: List<Grant<Int>> = [],
  calls: Deque<Call> = Deque(),
}

fn Simulator.plan_calls(edit self, grant: Grant<Int>, listeners: [Text]) {
  @history.push(grant)
  for message in grant.messages { @rng = random.new(@rng.below(1 << 30) + message.payload) }
  for _ in 0..2 {
    time = grant.time + @model.lookahead + @rng.below(3)
    if time <= end_of_run and @rng.choice(listeners) is some(receiver) {
      @calls.push_back(:send(Outgoing { receiver, time, payload: @rng.below(1 << 30) }))
    }
  }

  if grant.time == @retires_at { return @calls.push_back(:retire) }
  next = min(grant.time + @rng.between(1, 9), @retires_at)
  @calls.push_back(if @rng.chance(0.3) { :step(next) } else { :next_event(next) })
}

// A model with no lookahead has only earlier ones as inputs, so every loop has some.
fn random_models(edit rng: Rng) -> List<Model> {
  var models = List<Model>()
  for index, name in names {
    lookahead = rng.below(3)
    candidates = if lookahead == 0 { names[..index] } else { names[..] }
    models.push(Model { name, lookahead, inputs: candidates.filter(_ => rng.chance(0.6)) })
  }

  models
}

// `luck` decides the order of setup, and who gets to make each call.
fn run(models: [Model], ending: Ending, edit luck: Rng) -> Outcome {
  var simulators = Map<Text, Simulator>(), shuffled = copy models, in_flight = 0
  var missed = List<Int>(), refusals = 0
  for seed, model in models {
    retires_at = if ending is :together { end_of_run } else { end_of_run - 7 * seed }
    simulators[model.name] = Simulator { model, rng: random.new(seed), retires_at }
  }

  luck.shuffle(edit shuffled)

  var coordinator = Coordinator<Int>.new(shuffled)
  loop {
    while coordinator.next_grant() is some(grant) {
      listeners = models.filter(model => model.inputs.has(grant.model)).map(model => model.name)
      simulators[grant.model].plan_calls(grant, listeners)
      in_flight -= grant.messages.size
    }

    name = luck.choice(names.filter(each => simulators[each].calls.size > 0)) else break
    match simulators[name].calls.pop_front() else panic("it was chosen for having a call") {
      :send(outgoing) => {
        coordinator.send(
          name, outgoing.receiver, outgoing.time, outgoing.payload,
        ) catch :retired(_) {
          missed.push(outgoing.payload)
          refusals += 1
          continue
        }

        in_flight += 1
      }
      :step(time) => coordinator.request_step(name, time)
      :next_event(time) => coordinator.request_next_event(name, time)
      :retire => {
        undelivered = coordinator.retire(name)
        missed += undelivered.map(message => message.payload)
        in_flight -= undelivered.size
      }
    }
  }

  expect names.all(name => coordinator.status(name) is :retired)
  expect in_flight == 0
  histories = simulators.map((_, simulator) => simulator.history)
  Outcome { histories, missed: missed.sorted(), refusals }
}

test "a run finishes with the same grants and messages, whichever simulators are faster" {
  set_time_limit(120s)
  var rng = random.new(each(0..100))
  models = random_models(edit rng)
  first = run(models, :together, edit rng)
  expect first.missed.is_empty()
  for _ in 0..5 { expect run(models, :together, edit rng) == first }
}

test "when models retire midway, speed only decides whether a message is refused or handed back" {
  set_time_limit(120s)
  var races = 0
  for seed in 0..100 {
    var rng = random.new(seed)
    models = random_models(edit rng)
    first = run(models, :staggered, edit rng)
    for _ in 0..5 {
      other = run(models, :staggered, edit rng)
      expect other.histories == first.histories and other.missed == first.missed
      if other.refusals != first.refusals { races += 1 }
    }
  }

  // Runs in which no send raced with a retirement would show little.
  expect races > 50
}
