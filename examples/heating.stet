// Couples three models of a heated room, with time in minutes. The room takes fixed steps. The
// thermostat reacts to its readings at once, and the boiler takes a quarter of an hour to respond.
// Midway, a window is admitted, lets in a draft for half an hour, and retires.

import timegrant { Coordinator, Grant, Model }

const end_of_run = 150
const room_step = 10
const boiler_delay = 15
const window_arrives = 70

type Signal = temperature(Int) | demand(Bool) | heat(Bool) | draft(Bool)

type Room { degrees: Int = 18, is_heated: Bool = false, is_drafty: Bool = false }
type Thermostat { wants_heat: Bool = false }

fn Room.run(edit self, edit house: Coordinator<Signal>, grant: Grant<Signal>) {
  for message in grant.messages {
    if message.payload is :heat(is_on) { @is_heated = is_on }
    if message.payload is :draft(is_open) { @is_drafty = is_open }
  }

  Console.print("{grant.time}: the room is at {@degrees} degrees")

  // The room works out the step ahead from what it knows now, so its lookahead is one step.
  @degrees += if @is_heated { 1 } else { -1 }
  if @is_drafty { @degrees -= 2 }
  next = grant.time + room_step
  house.send("room", "thermostat", next, :temperature(@degrees))
  house.request_step("room", next)
}

fn Thermostat.run(edit self, edit house: Coordinator<Signal>, grant: Grant<Signal>) {
  for message in grant.messages {
    if message.payload is :temperature(degrees) and @wants_heat != (degrees < 19) {
      @wants_heat = not @wants_heat
      house.send("thermostat", "boiler", grant.time, :demand(@wants_heat))
    }
  }

  house.request_next_event("thermostat", until: end_of_run)
}

fn run_boiler(edit house: Coordinator<Signal>, grant: Grant<Signal>) {
  for message in grant.messages {
    if message.payload is :demand(is_on) {
      Console.print("{grant.time}: the boiler {if is_on { "fires" } else { "stops" }}")
      house.send("boiler", "room", grant.time + boiler_delay, :heat(is_on))
    }
  }

  house.request_next_event("boiler", until: end_of_run)
}

fn admit_window(edit house: Coordinator<Signal>) {
  house.admit([Model { name: "window", lookahead: 0, start: house.earliest_input("room") }])
  house.connect("window", "room")
}

fn run_window(edit house: Coordinator<Signal>, grant: Grant<Signal>) {
  Console.print("{grant.time}: the window opens")
  if house.status("room") is :waiting(wait) {
    Console.print("    (the room's step to {wait.time} is waiting for the {wait.neighbor})")
  }

  house.send("window", "room", grant.time, :draft(true))
  house.send("window", "room", grant.time + 30, :draft(false))
  _ = house.retire("window")
}

fn main() {
  var room = Room {}, thermostat = Thermostat {}
  var house = Coordinator<Signal>.new([
    Model { name: "room", lookahead: room_step, inputs: ["boiler"] },
    Model { name: "thermostat", lookahead: 0, inputs: ["room"] },
    Model { name: "boiler", lookahead: boiler_delay, inputs: ["thermostat"] },
  ])

  while house.next_grant() is some(grant) {
    if grant.time >= end_of_run {
      _ = house.retire(grant.model)
      continue
    }

    match grant.model {
      "room" => room.run(edit house, grant)
      "thermostat" => thermostat.run(edit house, grant)
      "boiler" => run_boiler(edit house, grant)
      "window" => run_window(edit house, grant)
      else => panic("no other model was admitted")
    }

    if grant.model == "room" and grant.time == window_arrives { admit_window(edit house) }
  }
}
