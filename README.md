# timegrant

Say that you have one simulator for a pump and another for a tank, and want to run them together. Each keeps its own clock, and neither can undo a step. If the tank runs ahead to time 10, and the pump then sends it water for time 7, the result is wrong and there's no way back. Moving both in tiny steps would be safe, but slow.

timegrant is a Stet package that tells each simulator how far it can safely go. It carries their messages and delivers them in order. When a simulator has to wait, it says which neighbor is holding it up.

## A first run

In this package's folder, run these commands to make a project beside it. Adding the package takes a minute or two the first time on a machine.

```sh
package=$PWD
stet new ../plant tool empty
cd ../plant
stet add "$package" sim/timegrant
```

Save this program as src/main.stet. The pump takes steps of 10 ticks, and its water needs 3 ticks to arrive. The tank sleeps until something reaches it.

```stet
import sim/timegrant { Coordinator, Model }

fn main() {
  // The payloads here are Texts, and can be a type of your own.
  var plant = Coordinator<Text>.new([
    Model { name: "pump", lookahead: 3 },
    Model { name: "tank", lookahead: 1, inputs: ["pump"] },
  ])

  while plant.next_grant() is some(grant) {
    for message in grant.messages {
      Console.print("{grant.model} at {grant.time}: {message.payload} from {message.sender}")
    }

    if grant.time >= 20 {
      _ = plant.retire(grant.model)
    } else if grant.model == "pump" {
      plant.send("pump", "tank", grant.time + 3, "water")
      plant.request_step("pump", grant.time + 10)
    } else {
      plant.request_next_event("tank", until: 20)
    }
  }
}
```

Then run it.

```sh
stet run
```
```text
tank at 3: water from pump
tank at 13: water from pump
```

To ship it, run `stet release`, which writes out/main.

## How it works

Each simulator is a *model*. It declares its inputs, which are the models that may send to it, and its *lookahead*, which is the least delay before anything it does can affect another.

From those and the models' requests, the package works out each one's *promise*: the earliest time that it may still send a message for. A link from one model to another may have a *delay* on top of its sender's lookahead, and the link's promise is its sender's plus that delay. A *grant* lets a model advance to a time, and is made only when every link into it has promised a later one.

A model takes a grant, sends its messages, and asks for its next time. Its first grant is for its `start`, which is 0 unless you set it. A message from before its `start` comes with that first grant.

The Coordinator never runs a model or blocks. To run simulators in parallel, collect every grant that's ready, and pass on each simulator's calls as they come. A receiver may then retire while its sender is still working, even at the end of a run, so catch `:retired` from `send`.

## The calls

| Call | What it does |
|-|-|
| `Coordinator<T>.new(models)` | Sets up the models, whose messages carry payloads of type T. |
| `next_grant()` | Returns the earliest safe grant, with the model's messages up to and including that time. They're ordered by time, then by the sender's name, then as they were sent. It returns none if nobody can advance until a running model does, or if all have retired. |
| `send(sender, receiver, time, payload)` | Sends from a running model, for a time that's at least its last grant, plus its lookahead, plus the link's delay, and that keeps the link's promise. An earlier one is refused, with the earliest time for that link. |
| `request_step(model, to, lookahead = none)` | Asks for exactly that time. A model may ask for its current time again, and is granted it with no messages. Either kind of request may give a new lookahead. |
| `request_next_event(model, until, lookahead = none)` | Asks for the time of the model's next message, or `until` if none comes sooner. There's always a limit, since with none an idle model would promise never to send again, and could then never take a new input. |
| `status(model)` | Says whether it's running, ready, retired or waiting. A wait names the neighbor that's responsible, and its link's promise. |
| `admit(models)` | Adds models midway. |
| `connect(sender, receiver, delay = 0)` | Gives a model a new input. The new link has to promise at least `earliest_input(receiver)`, so start a newcomer there. A sender that's behind can join over a long enough link, but otherwise may never catch up with a receiver that awaits an event. To replace an input, connect the new one before you retire the old, or that receiver may promise to stay quiet up to its `until`. |
| `earliest_input(model)` | Returns the least that a new link has to promise. It's refused once the model has been granted `max_time`, since no message can reach it after that. |
| `retire(model)` | Takes a model out, and returns the messages that it had yet to receive. |
| `promise(model)`, `listeners(model)` | Return its promise, which leaves out the delays of the links from it, and the models that it may send to. |
| `lookahead(model)` | Returns the last lookahead that was accepted for it. It's refused if the model is unknown or has retired. |
| `delay(sender, receiver)` | Returns a link's delay. It's refused if either model is unknown or has retired, or there's no such link. |

A bad call fails with a `Refusal`, whose cases are in core/refusal.stet.

### Limits

Time is in whole ticks of a unit that you choose, from 0 to 2^62 - 1. A `Model` with a lookahead or a start outside that range panics as it's built, and so does a delay in an `Input` or a call of `connect`, or a lookahead in a request. So check one from a file with `Lookahead.of`, `Time.of` or `Delay.of`. A sum that's past `end_of_time`, the 2^63 - 1 that a retired model promises, is reported as that.

A program that uses the package can be released with any type of payload, and may say `must terminate` or `must only panic explicitly`. It can't say `must not panic`, which also covers Stet's own libraries, and a count of messages.

## More examples

### A slow link

A model's `inputs` have no delay, and each of its `delayed_inputs` has its own. Here the gauge keeps close behind the pump, while the tank is free to run 100 ticks ahead of it. This is examples/slow_link.stet.

```stet
import sim/timegrant { Coordinator, Input, Model }

fn main() {
  var plant = Coordinator<Text>.new([
    Model { name: "pump", lookahead: 1 },
    Model { name: "gauge", lookahead: 1, inputs: ["pump"] },
    Model { name: "tank", lookahead: 1, delayed_inputs: [Input { name: "pump", delay: 100 }] },
  ])

  while plant.next_grant() is some(grant) {
    for message in grant.messages {
      Console.print("{grant.model} at {grant.time}: {message.payload}")
    }

    if grant.time >= 200 {
      _ = plant.retire(grant.model)
    } else if grant.model == "pump" {
      for listener in plant.listeners("pump") {
        arrival = grant.time + 1 + plant.delay("pump", listener)
        plant.send("pump", listener, arrival, "water pumped at {grant.time}")
      }

      plant.request_step("pump", 200)
    } else {
      plant.request_next_event(grant.model, until: 200)
    }
  }
}
```
```text
gauge at 1: water pumped at 0
tank at 101: water pumped at 0
```

A loop needs some lookahead or some delay, and is refused only if they total zero. Declaring or connecting a link again with the same delay changes nothing. With another, it's refused as `:conflicting_delays`, and a delay that's left out counts as 0.

### Changing a lookahead

Give a new `lookahead` with `request_step` or `request_next_event`, and it stays until you give another. The model's promise counts it as soon as the request is accepted, and its sends do from the grant that follows. This is examples/settling.stet.

```stet
import sim/timegrant { Coordinator, Model }

fn main() {
  var plant = Coordinator<Text>.new([Model { name: "pump", lookahead: 1 }])

  for (time, lookahead) in [(10, 100), (20, 2), (110, 2)] {
    _ = plant.next_grant()
    plant.request_step("pump", time, lookahead: lookahead)
    Console.print("to {time} with {plant.lookahead("pump")}: promises {plant.promise("pump")}")
  }
}
```
```text
to 10 with 100: promises 110
to 20 with 2: promises 110
to 110 with 2: promises 112
```

**A shorter lookahead doesn't take a promise back.** The pump's listeners may already have been granted 109, so at 20 it's held to 110, and a send for 22 would be refused. A running model's earliest send is always for `promise(model)` plus the link's delay, so work from that if you shorten a lookahead.

**A loop still needs some lookahead or delay.** A request that would leave one with a total of zero is refused as `:zero_lookahead_loop`. That goes by the loop as it stands at that call. So if a change to 0 races with another request or a retirement in the same loop, speed can decide whether it's refused. To rule that out, give each loop a delay, or one model whose lookahead is never 0.

### A feedback loop

examples/heating.stet has a feedback loop, and a model that joins and leaves midway. Run it in this folder with `stet run examples/heating.stet`.

## Speed

These times depend on the machine, and some of the same runs have taken nearly twice as long.

**How long does a grant take?** A request costs more the more models' promises it raises, so fixed steps are cheaper than requests for the next event.

| Network | Time for each grant |
|-|-|
| 10 models | Under 1 µs |
| 10,000 models with a few links each, taking fixed steps | About 1 µs at most |
| The same, all awaiting events | Up to about 400 µs, or 550 µs with uneven delays |

**Does a long quiet stretch of simulated time cost more?** No, it costs nothing extra.

**What if a model has thousands of inputs?** A fixed step costs in proportion to its own model's links, in whatever order the inputs are listed and the requests come. But a request may look at every input of a model that it feeds, if that model awaits an event. That cost grows with the square of the network's size.

| Network | Time |
|-|-|
| 9,900 sources that all feed 100 collectors | Under 1 s for 30 fixed steps |
| 1,000 models that all feed each other | 5 s for 150 fixed steps |
| 10,000 models feeding one that awaits an event | 20 µs for each grant |
| 40,000 models feeding one that awaits an event | 70 µs for each grant |

**What does it cost to change the network midway?** Two calls have to search for a loop. A `connect` with no delay, between two models with no lookahead, searches all that the receiver reaches with no delay. A request that changes a lookahead to 0 makes the same search from its model. Along a chain, that cost also grows with the square of the size, so declare such links as `inputs`, which are searched just once.

| Change | Time in all |
|-|-|
| Connecting 40,000 models to a hub that feeds nobody, even with no lookahead | Under 0.1 s |
| Changing the lookaheads of 40,000 of that hub's inputs to 0 | Under 0.1 s |
| Connecting a chain of 20,000 models with no lookahead, from its far end | About 35 s |
| Changing the lookaheads to 0 all along such a chain | About 35 s |

**How do I time it on my machine?** In this folder, run `stet build examples/benchmark.stet -o tmp/benchmark` and then `tmp/benchmark`, which times networks of several shapes and sizes. `sh test/large_runs.sh` times the collectors and the 1,000 linked models.

## What's proved

Stet's prover checks these statements for every network and every sequence of calls, within the limits that follow them. Run `stet prove` in this folder to check them yourself.

**Safety**
- No model receives a message at or before a time that it has already been granted, and its grants never go back. That holds through admitting, connecting and retiring.
- A time is granted only when every link into the model has promised a later one.
- A send is accepted exactly when its sender is running, its receiver has that input and hasn't retired, and its time is from the link's promise to `max_time`. That promise is the sender's last grant plus its current lookahead, or any later promise that it's held to, with the link's delay added. A refusal for being too early gives that earliest time, and the send's own sender, receiver and time.
- A promise never moves backward, and no accepted message is earlier than its link's promise.
- No message is lost or repeated. Each is kept until its receiver gets a grant that covers its time, or until `retire` hands it back, and then it's gone. Both give messages in order of time, and then of the sender's name.
- A retired model stays retired, holds no mail, and gets no more grants.
- A model's lookahead is the last one that was accepted for it, and `lookahead` returns it.
- A model that shortens its lookahead is held to what it had promised just before that request. Nothing else holds a model to a promise.
- A refused call changes nothing.
- A send, a request or a `connect` that names an unknown or retired model is refused for that model, whatever else is wrong. The sender comes before the receiver.

**Loops and links**
- No Coordinator ever has a loop whose lookaheads and delays total zero, whether from setup, `admit`, `connect` or a new lookahead. When a call is refused for one, the loop that it names is one that the call would really have made, and has that total.
- Apart from such a loop, setup and `admit` refuse only a name that's taken, an input that's unknown or retired, or two delays for one link.
- Apart from such a loop, `connect` refuses only an unknown or retired model, a second delay for a link, or a link that would promise less than `earliest_input`. The delays and promises in its refusals are right.
- `earliest_input` returns the earliest time for a message that's after the model's last grant, and couldn't wake it soon enough to break its promise. That time is in range for a `start`. It refuses only a model that's unknown, has retired or has been granted `max_time`.
- A model's inputs are just those that were declared or connected, less those that have retired, and `listeners` names just the models that it feeds. A link keeps the delay that it was given, and `delay` returns it.

**Progress**
- A running model's request is accepted exactly when its time is from the model's last grant to `max_time`, unless it gives a lookahead that would leave a loop with a total of zero. The grant is for that step's time, or for the model's next message or `until`, whichever is sooner. A first grant is for the model's `start`.
- If any grant is safe, `next_grant` returns the earliest. Ties go to the model that was admitted first.
- A model promises all that it can: its lookahead after its own time, or if it awaits an event, after the soonest that its incoming links' promises let it be woken. If it's held to a later promise, it promises that.
- The models are never all stuck: `next_grant` returns none only while some model is running, or once all have retired.
- `status` is right. A wait names the input whose link has promised least, and gives that promise, which isn't past the time that's awaited. If that input is running, its send for that time would be accepted. No models wait for each other in a circle.
- Every call ends. No index, sum or range check in the package's own code can fail, apart from the count that's mentioned below.

**Where the proofs stop**
- They're checked with Int payloads and with the examples' payloads, and take the claims of Stet's own libraries as given.
- They're about calls that return, and don't rule out running out of memory, or a panic inside those libraries.
- They don't say how long a call takes, or that a run finishes. A simulator that never makes its next request holds up those that it feeds. One that keeps asking for the same time, as with an `until` that it has already reached, always has the earliest grant, so it holds up every model if you run one grant at a time.

## What's checked at run time

- A lookahead, a start and a delay are in range. That's checked in your code, as you build a `Model` or an `Input`, call `connect`, or give a request a lookahead. If you check with `Lookahead.of`, handle its none yourself: a request takes none to mean that the lookahead stays as it was.
- Each model's count of incoming messages is checked for overflow, which would take 2^63 of them.

## What's only tested

These have no proof. `stet test --scripts` runs their tests.

- One sender's messages for the same time come in the order that they were sent.
- A run gives each model the same grants and messages whichever simulators are faster. That's for models that are all there from setup, and retire at a simulated time of their own, since the moment of any other change is up to you. They may change their lookaheads, but this leaves out a change to 0 that races with another request or a retirement in the same loop. Speed does decide whether a message that's too late for a retiring receiver is refused or handed back.
- A refusal gives the right reason, and names the right models. That's proved only as far as is said above of loops, bad names and early sends.
- A refusal's words are right, a loop names each of its models only once, and a refusal from setup or `admit` gives the right two delays.
- A long quiet stretch costs nothing extra, even in a loop whose whole total is one tick of delay, or has a model that's held to a promise.
- `listeners` names each model once, in the order that they were admitted.
- The commands for a first run work as shown.
- A program that adds the package can be released. Its release proves some of the package's claims again for its own payloads, so the scripts in test/ release this page's examples in new projects, and a program that makes every call under `must terminate`.
- A model with many inputs doesn't slow their fixed steps or retirements while it awaits a step, or a search for a loop that reaches it.
- A retired model leaves only a small record in memory, however many messages and links it had.

Long random runs also compare the package with a plain coordinator that uses classic null messages. They use small times, times up to `max_time`, and huge lookaheads, each with and without delays of the same sizes, and with lookaheads that are fixed or that change. Those that mix tiny and huge ones use a plain search for the promises instead, since null messages would take years.
