// Checks that a model with many inputs doesn't make each of their calls cost more. A test counts
// CPU time in steps, so these limits mean the same on every machine.

import random { Rng }
import tasks
import timegrant { Coordinator, Model }
import ./helpers { grants, started }

const sensor_count = 10_000

type Order = forward | backward | shuffled

fn sensors_in(order: Order, edit rng: Rng) -> List<Text> {
  var names = List.filled_by(sensor_count, index => "sensor{index}")
  match order {
    :forward => {}
    :backward => names.reverse()
    :shuffled => rng.shuffle(edit names)
  }

  names
}

// That's enough for a few calls by each sensor, unless those look at the hub's other inputs.
const linear_work = tasks.Limits { cpu: :total(100ms) }

// The ways in which a sensor's promise can pass the hub's time.
type Move = step | event | lookahead | retirement

fn make_move(edit plant: Coordinator<Text>, sensor: Str, move: Move) {
  match move {
    :step => plant.request_step(sensor, 20)
    :event => plant.request_next_event(sensor, until: 20)
    :lookahead => plant.request_step(sensor, 0, lookahead: 20)
    :retirement => _ = plant.retire(sensor)
  }
}

// Whether the hub's step has to wait for all of the sensors, just the last to move, or none.
type Laggards = everyone | last_mover | nobody

test "a hub's step takes linear work, however its inputs are listed and move on" {
  set_time_limit(120s)
  var rng = random.new(1)
  listed = sensors_in(each(Order.all), edit rng)
  movers = sensors_in(each(Order.all), edit rng)
  (move, laggards) = (each(Move.all), each(Laggards.all))
  last = movers[sensor_count - 1]
  sensors = sensors_in(:forward, edit rng).map(name => {
    is_laggard = laggards is :everyone or (laggards is :last_mover and name == last)
    Model { name, lookahead: if is_laggard { 10 } else { 11 } }
  })

  tasks.isolated(limits: linear_work, () => {
    var plant = started(sensors + [Model { name: "hub", lookahead: 1, inputs: listed }])
    plant.request_step("hub", 10)
    for sensor in movers { make_move(edit plant, sensor, move) }
    expect grants(edit plant).contains("hub 10")
  })
}

test "40,000 sensors give up their lookaheads, and 40,000 newcomers join their hub" {
  set_time_limit(120s)
  tasks.isolated(limits: tasks.Limits { cpu: :total(500ms) }, () => {
    sensors = List.filled_by(40_000, index => "sensor{index}")
    hub = Model { name: "hub", lookahead: 0, inputs: sensors }
    var plant = started(sensors.map(name => Model { name, lookahead: 1 }) + [hub])
    for sensor in sensors {
      plant.request_step(sensor, 10, lookahead: 0)
      expect plant.promise(sensor) == 10
    }

    newcomers = List.filled_by(40_000, index => "newcomer{index}")
    plant.admit(newcomers.map(name => Model { name, lookahead: 0, start: 1 }))
    for newcomer in newcomers { plant.connect(newcomer, "hub") }
    expect plant.connect("hub", "newcomer7") fails :zero_lookahead_loop(["newcomer7", "hub"])
  })
}

// The calls that search for a loop.
type Search = connect | step | event | refused_connect

test "a search for a loop doesn't pay for the inputs of a hub that it reaches" {
  set_time_limit(120s)
  var rng = random.new(1)
  sensors = sensors_in(each(Order.all), edit rng)
  (search, is_hub_waiting) = (each(Search.all), each(false, true))

  // The search either starts beside the hub, or comes to it through the relay.
  entrance = each("hub", "relay")
  tasks.isolated(limits: linear_work, () => {
    var plant = started(
      sensors.map(name => Model { name, lookahead: 2 }) + [
        Model { name: "relay", lookahead: 0, start: 1 },
        Model { name: "hub", lookahead: 0, inputs: sensors + ["relay"] },
      ]
    )

    if is_hub_waiting { plant.request_step("hub", 5) }
    for sensor in sensors {
      plant.connect(sensor, entrance)
      match search {
        :connect => {
          plant.admit([Model { name: "new {sensor}", lookahead: 0, start: 2 }])
          plant.connect("new {sensor}", entrance)
        }
        :step => plant.request_step(sensor, 10, lookahead: 0)
        :event => plant.request_next_event(sensor, until: 10, lookahead: 0)
        :refused_connect => {
          expect plant.connect("hub", entrance) fails :zero_lookahead_loop(_)
        }
      }
    }
  })
}
