// What's true of the loops and the waits in every Coordinator. There's only proof here.

part of timegrant

// However a Coordinator was set up or changed, each loop in it has some lookahead or some delay.
pub proof fn every_loop_has_lookahead(coordinator: Coordinator<Int>, names: List<Text>) {
  require names.size > 0, every name in names { coordinator.ids.has(name) }
  require every i, name in names {
    coordinator.has_link(coordinator.ids[name_before(names, i)], coordinator.ids[name])
  }

  claim any i, name in names {
    coordinator.clock_of(name).lookahead > 0
      or coordinator.clock_of(name).inputs[coordinator.ids[name_before(names, i)]] > 0
  }

  prove not is_instant_knot(coordinator.timeline.clocks, names.map(name => coordinator.ids[name]))
}

// No models wait for each other in a circle, so following the blame leads to one that can act.
pub proof fn waits_form_no_loop(coordinator: Coordinator<Int>, names: List<Text>) {
  require names.size > 0, every name in names { coordinator.ids.has(name) }
  claim not every i, name in names {
    coordinator.status(name) is :waiting(wait) and wait.neighbor == name_before(names, i)
  }

  (clocks, promises) = (coordinator.timeline.clocks, coordinator.timeline.promises)
  group = names.map(name => coordinator.ids[name])

  // The input that has promised least is at least a lookahead behind the model that waits for it.
  prove every i, name in names {
    if coordinator.status(name) is :waiting(wait) {
      progress.is_behind(clocks, promises, coordinator.ids[wait.neighbor], group[i])
    }
  }

  progress.is_no_deadlock(clocks, promises, group)
}
