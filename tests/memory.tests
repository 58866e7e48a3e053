// Checks that a long run's memory follows the models that are live, and not those that have left.

import tasks
import timegrant { Coordinator, Model }
import ./helpers { grants, started }

test "models that retire with full inboxes don't fill the memory" {
  set_time_limit(120s)
  tasks.isolated(limits: tasks.Limits { memory: 4 << 20 }, () => {
    var plant = started([Model { name: "road", lookahead: 1 }])
    for number in 0..500 {
      car = "car{number}"
      plant.admit([Model { name: car, lookahead: 1, inputs: ["road"] }])
      for time in 1..=1000 { plant.send("road", car, time, "bump") }
      expect plant.retire(car).size == 1000
    }
  })
}

// The ways in which a model can be large, or busy, while it's live.
type Load = inputs | listeners | unread_mail | read_mail | grants

const load_size = 500
const visitors = 500

// Admits a model, gives it `load_size` of one thing, and retires it.
fn visit(edit plant: Coordinator<Text>, residents: [Text], name: Str, load: Load) {
  plant.admit([Model { name, lookahead: 1, inputs: [name] }])
  expect grants(edit plant) == "{name} 0"
  for index in 0..load_size {
    match load {
      :inputs => plant.connect(residents[index], name)
      :listeners => plant.connect(name, residents[index])
      :unread_mail | :read_mail => plant.send(name, name, 1, "bump")
      :grants => {
        plant.request_step(name, index)
        expect plant.next_grant()?.time == index
      }
    }
  }

  if load is :read_mail {
    plant.request_step(name, 1)
    expect plant.next_grant()?.messages.size == load_size
  }

  expect plant.retire(name).size == if load is :unread_mail { load_size } else { 0 }
}

test "a retired model leaves only a small record, whatever it did" {
  set_time_limit(120s)
  load = each(Load.all)

  // That's 2 KB for each model, which a visitor's load is many times over.
  tasks.isolated(limits: tasks.Limits { memory: (load_size + visitors) * 2048 }, () => {
    residents = List.filled_by(load_size, index => "resident{index}")
    var plant = started(residents.map(name => Model { name, lookahead: 1 }))
    for number in 0..visitors { visit(edit plant, residents, "visitor{number}", load) }
  })
}
