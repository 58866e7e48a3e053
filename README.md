# timegrant

A Stet package that coordinates simulators which can't rewind. Each model declares its inputs and its *lookahead*, the least delay before anything it does can affect another. From those and the models' requests, the package works out each one's *promise*: the earliest time that it may still send a message for. A model is granted a time only when all of its inputs have promised a later one.

## Using it

Add it with `stet add PATH_TO_THIS_FOLDER sim/timegrant`.

```stet
import sim/timegrant { Coordinator, Model }

fn main() {
  // The payloads here are Texts, and can be a type of your own.
  var plant = Coordinator<Text>.new([
    Model { name: "pump", lookahead: 3 },
    Model { name: "tank", lookahead: 1, inputs: ["pump"] },
  ])

  while plant.next_grant() is some(grant) {
    for message in grant.messages {
      Console.print("{grant.model} at {grant.time}: {message.payload} from {message.sender}")
    }

    if grant.time >= 20 {
      _ = plant.retire(grant.model)
    } else if grant.model == "pump" {
      plant.send("pump", "tank", grant.time + 3, "water")
      plant.request_step("pump", grant.time + 10)
    } else {
      plant.request_next_event("tank", until: 20)
    }
  }
}
```
```text
tank at 3: water from pump
tank at 13: water from pump
```

A model takes a grant, sends its messages, and asks for its next time. Its first grant is for its `start`, which is 0 unless you set it. The Coordinator never runs a model or blocks. To run simulators in parallel, collect every grant that's ready, and pass on each simulator's calls as they come.

| Call | What it does |
|-|-|
| `next_grant()` | Returns the earliest safe grant, with the model's messages up to and including that time. They're ordered by time, then by the sender's name, then as they were sent. It returns none if nobody can advance until a running model does, or if all have retired. |
| `send(sender, receiver, time, payload)` | Sends from a running model, for a time that's at least its last grant plus its lookahead. |
| `request_step(model, to)` | Asks for exactly that time. |
| `request_next_event(model, until)` | Asks for the time of the model's next message, or `until` if none comes sooner. |
| `status(model)` | Says whether it's running, ready, retired or waiting. A wait names the neighbor that's responsible, and that neighbor's promise. |
| `admit(models)` | Adds models midway. |
| `connect(sender, receiver)` | Gives a model a new input. The sender has to have promised at least `earliest_input(receiver)`, so start a newcomer there, or let it catch up first. |
| `retire(model)` | Takes a model out, and returns the messages that it had yet to receive. |
| `promise(model)`, `listeners(model)` | Return its promise, and the models that it may send to. |

A bad call fails with a `Refusal`, whose cases are in core/refusal.stet. Time is in whole ticks of a unit that you choose, from 0 to 2^62 - 1. A `Model` with a lookahead or a start outside that range panics as it's built, so check one from a file with `Lookahead.of` or `Time.of`.

examples/heating.stet has a feedback loop, and a model that joins and leaves midway. examples/benchmark.stet times large runs. Build either as in `stet build examples/heating.stet -o tmp/heating`.

With 10 models, a grant takes under 1 µs. A request costs more the more models' promises it raises: with 10,000 models, a grant took up to 3 µs with fixed steps, and up to 300 µs when all of them awaited events. A long quiet stretch of simulated time costs nothing extra.

## What's proved

These hold for calls that return. They're checked with Int payloads and with the examples' payloads.

- No model receives a message at or before a time that it has already been granted, and its grants never go back. That holds through admitting, connecting and retiring.
- A time is granted only when every input that's linked to the model has promised a later one.
- A send is accepted exactly when it keeps the lookahead that its sender declared, its time is in range, the sender is running, and the receiver is linked to it and hasn't retired.
- A promise never moves backward, and no accepted message is earlier than its sender's promise.
- No message is lost or repeated. Each is kept until its receiver gets a grant that covers its time, or retires. A grant's messages are in time order.
- The neighbor that a wait names is an input whose promise isn't past the time that the wait gives.
- A refused call changes nothing.

## What's only tested

- A loop with no lookahead is rejected, and no other loop is. Every setup of three models is tried.
- The links are just the inputs that were declared or connected, less those that have retired.
- A grant is offered as soon as it's safe, earliest first, and is for the step or the event that was asked for. The models are never all stuck, and a wait names the input that has promised least. Long random runs compare all of this with a plain coordinator that uses classic null messages.
- Messages for the same time come in the order above, and so do those that `retire` returns.
- A run gives each model the same grants and messages whichever simulators are faster. That's for a fixed set of models, since the moment at which you admit, connect or retire one is up to you.
