// Runs whole simulations in which several models hold grants at once, and their calls interleave.

import random { Rng }
import timegrant { Coordinator, Grant, Model, Time }

const end_of_run = 60
const names: List<Text> = ["a", "b", "c", "d", "e"]

data Outgoing { receiver: Text, time: Time, payload: Int }
type Call = send(Outgoing) | step(Time) | next_event(Time) | retire

// All that a simulator does depends on all that it has received, and on the order of that.
type Simulator {
  model: Model,
  rng: Rng,
  history: List<Grant<Int>> = [],
  calls: Deque<Call> = Deque(),
}

fn Simulator.plan_calls(edit self, grant: Grant<Int>, listeners: [Text]) {
  @history.push(grant)
  for message in grant.messages { @rng = random.new(@rng.below(1 << 30) + message.payload) }
  for _ in 0..2 {
    time = grant.time + @model.lookahead + @rng.below(3)
    if time <= end_of_run and @rng.choice(listeners) is some(receiver) {
      @calls.push_back(:send(Outgoing { receiver, time, payload: @rng.below(1 << 30) }))
    }
  }

  if grant.time == end_of_run { return @calls.push_back(:retire) }
  next = min(grant.time + @rng.between(1, 9), end_of_run)
  @calls.push_back(if @rng.chance(0.3) { :step(next) } else { :next_event(next) })
}

// A model with no lookahead has only earlier ones as inputs, so every loop has some.
fn random_models(edit rng: Rng) -> List<Model> {
  var models = List<Model>()
  for index, name in names {
    lookahead = rng.below(3)
    candidates = if lookahead == 0 { names[..index] } else { names[..] }
    models.push(Model { name, lookahead, inputs: candidates.filter(_ => rng.chance(0.6)) })
  }

  models
}

// Returns each model's grants. `luck` decides the order of setup, and who gets to make each call.
fn histories(models: [Model], edit luck: Rng) -> List<List<Grant<Int>>> {
  var simulators = Map<Text, Simulator>(), shuffled = copy models, in_flight = 0
  for seed, model in models {
    simulators[model.name] = Simulator { model, rng: random.new(seed) }
  }

  luck.shuffle(edit shuffled)

  var coordinator = Coordinator<Int>.new(shuffled)
  loop {
    while coordinator.next_grant() is some(grant) {
      listeners = models.filter(model => model.inputs.has(grant.model)).map(model => model.name)
      simulators[grant.model].plan_calls(grant, listeners)
      in_flight -= grant.messages.size
    }

    name = luck.choice(names.filter(each => simulators[each].calls.size > 0)) else break
    match simulators[name].calls.pop_front() else panic("it was chosen for having a call") {
      :send(outgoing) => {
        coordinator.send(name, outgoing.receiver, outgoing.time, outgoing.payload)
        in_flight += 1
      }
      :step(time) => coordinator.request_step(name, time)
      :next_event(time) => coordinator.request_next_event(name, time)
      :retire => expect coordinator.retire(name).is_empty()
    }
  }

  expect names.all(name => coordinator.status(name) is :retired)
  expect in_flight == 0
  simulators.map((_, simulator) => simulator.history)
}

test "a run finishes with the same grants and messages, whichever simulators are faster" {
  set_time_limit(120s)
  var rng = random.new(each(0..100))
  models = random_models(edit rng)
  first = histories(models, edit rng)
  for _ in 0..5 { expect histories(models, edit rng) == first }
}
