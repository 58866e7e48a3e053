// Times large runs on networks of several shapes. Every tenth model starts with a token, and each
// model passes the tokens that it receives to random listeners.

import random { Rng }
import timegrant { Coordinator, Model, max_time }

const grants_per_run = 100_000

type Shape = ring | star | mesh
type Pace = steps | events

fn inputs_of(shape: Shape, index: Int, count: Int, edit rng: Rng) -> List<Int> {
  previous = (index + count - 1) % count
  match shape {
    :ring => [previous]
    :star => if index == 0 { List.filled_by(count - 1, leaf => leaf + 1) } else { [0] }
    :mesh => [previous, rng.below(count), rng.below(count), rng.below(count)]
  }
}

fn run(shape: Shape, pace: Pace, count: Int) {
  var rng = random.new(1), models = List<Model>(), starters = Set<Text>()
  for index in 0..count {
    inputs = inputs_of(shape, index, count, edit rng).map(input => "m{input}")
    models.push(Model { name: "m{index}", lookahead: 10, inputs })
    if index % 10 == 0 { starters.add("m{index}") }
  }

  var coordinator = Coordinator<()>.new(models)
  for _ in 0..grants_per_run {
    grant = coordinator.next_grant() else panic("somebody can always advance")
    tokens = grant.messages.size + if starters.swap_remove(grant.model) { 1 } else { 0 }
    listeners = coordinator.listeners(grant.model)
    for _ in 0..tokens {
      receiver = rng.choice(listeners) else panic("every model has a listener")
      coordinator.send(grant.model, receiver, grant.time + rng.between(10, 1000), ())
    }

    match pace {
      :steps => coordinator.request_step(grant.model, grant.time + 10)
      :events => coordinator.request_next_event(grant.model, until: max_time)
    }
  }
}

fn main() {
  for count in [10, 100, 1000, 10000] {
    for shape in Shape.all {
      for pace in Pace.all {
        start = Clock.monotonic()
        run(shape, pace, count)
        micros = F64((Clock.monotonic() - start).micros()) / F64(grants_per_run)
        Console.print("{count} models, {shape.name}, {pace.name}: {micros.to_fixed(1)} µs a grant")
      }
    }
  }
}
