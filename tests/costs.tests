// Limits the work that calls take: beside a hub, in a large network, and over a quiet stretch. A
// test counts CPU time in steps, so a `cpu` limit means the same on every machine. A test that
// sets none catches too much work by running out of time.

import random { Rng }
import tasks
import timegrant { Coordinator, Model, max_time }
import ./helpers { chain, grants, pump_and_tank, reported_loop, ring, started }

const sensor_count = 10_000

type Order = forward | backward | shuffled

fn sensors_in(order: Order, edit rng: Rng) -> List<Text> {
  var names = List.filled_by(sensor_count, index => "sensor{index}")
  match order {
    :forward => {}
    :backward => names.reverse()
    :shuffled => rng.shuffle(edit names)
  }

  names
}

// That's enough for a few calls by each sensor, unless those look at the hub's other inputs.
const linear_work = tasks.Limits { cpu: :total(100ms) }

// The ways in which a sensor's promise can pass the hub's time.
type Move = step | event | lookahead | retirement

fn make_move(edit plant: Coordinator<Text>, sensor: Str, move: Move) {
  match move {
    :step => plant.request_step(sensor, 20)
    :event => plant.request_next_event(sensor, until: 20)
    :lookahead => plant.request_step(sensor, 0, lookahead: 20)
    :retirement => _ = plant.retire(sensor)
  }
}

// Whether the hub's step has to wait for all of the sensors, just the last to move, or none.
type Laggards = everyone | last_mover | nobody

test "a hub's step takes linear work, however its inputs are listed and move on" {
  set_time_limit(120s)
  var rng = random.new(1)
  listed = sensors_in(each(Order.all), edit rng)
  movers = sensors_in(each(Order.all), edit rng)
  (move, laggards) = (each(Move.all), each(Laggards.all))
  last = movers[sensor_count - 1]
  sensors = sensors_in(:forward, edit rng).map(name => {
    is_laggard = laggards is :everyone or (laggards is :last_mover and name == last)
    Model { name, lookahead: if is_laggard { 10 } else { 11 } }
  })

  tasks.isolated(limits: linear_work, () => {
    var plant = started(sensors + [Model { name: "hub", lookahead: 1, inputs: listed }])
    plant.request_step("hub", 10)
    for sensor in movers { make_move(edit plant, sensor, move) }
    expect grants(edit plant).contains("hub 10")
  })
}

test "40,000 sensors give up their lookaheads, and 40,000 newcomers join their hub" {
  set_time_limit(120s)
  tasks.isolated(limits: tasks.Limits { cpu: :total(500ms) }, () => {
    sensors = List.filled_by(40_000, index => "sensor{index}")
    hub = Model { name: "hub", lookahead: 0, inputs: sensors }
    var plant = started(sensors.map(name => Model { name, lookahead: 1 }) + [hub])
    for sensor in sensors {
      plant.request_step(sensor, 10, lookahead: 0)
      expect plant.promise(sensor) == 10
    }

    newcomers = List.filled_by(40_000, index => "newcomer{index}")
    plant.admit(newcomers.map(name => Model { name, lookahead: 0, start: 1 }))
    for newcomer in newcomers { plant.connect(newcomer, "hub") }
    expect plant.connect("hub", "newcomer7") fails :zero_lookahead_loop(["newcomer7", "hub"])
  })
}

// The calls that search for a loop.
type Search = connect | step | event | refused_connect

test "a search for a loop doesn't pay for the inputs of a hub that it reaches" {
  set_time_limit(120s)
  var rng = random.new(1)
  sensors = sensors_in(each(Order.all), edit rng)
  (search, is_hub_waiting) = (each(Search.all), each(false, true))

  // The search either starts beside the hub, or comes to it through the relay.
  entrance = each("hub", "relay")
  tasks.isolated(limits: linear_work, () => {
    var plant = started(
      sensors.map(name => Model { name, lookahead: 2 }) + [
        Model { name: "relay", lookahead: 0, start: 1 },
        Model { name: "hub", lookahead: 0, inputs: sensors + ["relay"] },
      ]
    )

    if is_hub_waiting { plant.request_step("hub", 5) }
    for sensor in sensors {
      plant.connect(sensor, entrance)
      match search {
        :connect => {
          plant.admit([Model { name: "new {sensor}", lookahead: 0, start: 2 }])
          plant.connect("new {sensor}", entrance)
        }
        :step => plant.request_step(sensor, 10, lookahead: 0)
        :event => plant.request_next_event(sensor, until: 10, lookahead: 0)
        :refused_connect => {
          expect plant.connect("hub", entrance) fails :zero_lookahead_loop(_)
        }
      }
    }
  })
}

test "models can come and go by the thousand" {
  var plant = started([Model { name: "road", lookahead: 0 }])
  for time in 1..=20_000 {
    car = "car{time}"
    plant.admit([Model { name: car, lookahead: 0, start: time }])
    plant.connect(car, "road")
    plant.request_step("road", time)
    expect grants(edit plant) == "{car} {time}"
    plant.send(car, "road", time, "passed")
    _ = plant.retire(car)
    expect grants(edit plant) == "road {time} (passed)"
  }
}

test "a loop of 20,000 models is found at setup and by connect, until one of them retires" {
  models = chain(20_000, lookahead: 0)
  names = models.map(model => model.name)
  (first, last) = (names[0], names[names.size - 1])
  var plant = Coordinator<Text>.new(models.reversed())
  expect reported_loop(() => plant.connect(last, first)) == names
  _ = plant.retire("m7")
  plant.connect(last, first)

  expect reported_loop(() => { _ = Coordinator<Text>.new(ring(20_000, lookahead: 0)) }) == names
}

test "a loop of 20,000 models is found when the last of its lookahead would go" {
  var models = ring(20_000, lookahead: 0)
  models[0].lookahead = 1
  for index in 0..models.size { models[index].start = index }
  var plant = started(models)
  expect reported_loop(() => plant.request_next_event("m0", until: 10, lookahead: 0))
    == models.map(model => model.name)
}

test "a search for loops doesn't follow each of 2^100 paths" {
  var ladder = List<Model>(), rung = List<Text>()
  for level in 0..100 {
    inputs = replace(edit rung, ["left{level}", "right{level}"])
    for name in rung { ladder.push(Model { name, lookahead: 0, inputs }) }
  }

  var plant = Coordinator<Text>.new(ladder.reversed())
  plant.connect("right0", "left0")
  expect plant.connect("right99", "left0") fails :zero_lookahead_loop(_)
}

test "a step doesn't visit the 10,000 models behind one that's held to a promise" {
  var models = chain(10_002, lookahead: 1)
  models[1].lookahead = 1_000_000
  var plant = started(models)
  for model in models[1..] {
    plant.request_next_event(model.name, until: max_time, lookahead: 1)
  }

  // If each did, these would run out of time.
  for time in 1..=100_000 {
    plant.request_step("m0", time)
    expect plant.next_grant()?.time == time
  }

  expect plant.promise("m10001") == 1_010_000
}

test "a quiet loop reaches a distant event at once" {
  var plant = started([
    Model { name: "client", lookahead: 1, inputs: ["server"] },
    Model { name: "server", lookahead: 1, inputs: ["client"] },
  ])

  plant.request_next_event("client", until: max_time - 10)
  plant.request_next_event("server", until: max_time)
  expect grants(edit plant) == "client {max_time - 10}"
  expect plant.promise("server") == max_time - 8
}

test "a quiet loop whose whole total is one tick of delay reaches a distant event at once" {
  var plant = Coordinator<Text>.new([
    Model { name: "client", lookahead: 0 },
    Model { name: "server", lookahead: 0, inputs: ["client"] },
  ])

  plant.connect("server", "client", delay: 1)
  expect grants(edit plant) == "client 0"
  plant.request_next_event("client", until: max_time - 10)
  expect grants(edit plant) == "server 0"
  plant.request_next_event("server", until: max_time)
  expect grants(edit plant) == "client {max_time - 10}"
  expect plant.promise("server") == max_time - 10
}

test "a quiet loop reaches a distant event at once, while one of its models is held to a promise" {
  var plant = pump_and_tank(pump_lookahead: max_time / 2)
  plant.connect("tank", "pump")
  plant.request_next_event("tank", until: max_time, lookahead: 0)
  plant.request_next_event("pump", until: max_time - 10, lookahead: 1)
  expect grants(edit plant) == "pump {max_time - 10}"
}
