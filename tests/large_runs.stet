// Takes fixed steps, a grant at a time, in networks of a million links. test/large_runs.sh runs it.

import random
import tasks
import timegrant { Coordinator, Model }

// Every model has to be granted 0 in the order admitted, then 10, and so on.
fn expect_lockstep(title: Str, models: [Model], steps: Size) {
  start = Clock.monotonic()
  tasks.isolated(limits: tasks.Limits { cpu: :total(45s) }, () => {
    var plant = Coordinator<()>.new(models)
    for step in 0..steps {
      for model in models {
        grant = plant.next_grant() else panic("{model.name} got no grant")
        if grant.model != model.name or grant.time != 10 * step {
          panic("{grant.model} was granted {grant.time} in place of {model.name}")
        }

        plant.request_step(grant.model, grant.time + 10)
      }
    }
  })

  Console.print("{title}: {(Clock.monotonic() - start).ms()} ms")
}

fn collectors(sources: [Text], list_inputs: fn() -> List<Text>) -> List<Model> {
  var models = sources.map(name => Model { name, lookahead: 10 })
  for index in 0..100 {
    models.push(Model { name: "collector{index}", lookahead: 10, inputs: list_inputs() })
  }

  models
}

fn main() {
  var rng = random.new(1)
  sources = List.filled_by(9900, index => "source{index}")
  expect_lockstep("collectors", collectors(sources, () => sources), steps: 30)
  expect_lockstep("reversed", collectors(sources, () => sources.reversed()), steps: 30)
  shuffled = collectors(sources, () => {
    var inputs = copy sources
    rng.shuffle(edit inputs)
    inputs
  })

  expect_lockstep("shuffled", shuffled, steps: 30)

  names = List.filled_by(1000, index => "m{index}")
  all_linked =
    names.map(name => Model { name, lookahead: 10, inputs: names.filter(other => other != name) })
  expect_lockstep("all linked", all_linked, steps: 150)
}
