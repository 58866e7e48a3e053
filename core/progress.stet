// Why the models are never all stuck. There's only proof here, and none of it runs.
//
// A model that has to wait has an input whose promise is behind its own by at least its lookahead
// plus the link's delay. So following the waits leads to ever lower promises, except where both are
// zero, and those links form no loop. It has to end at a model that can act.

import ./exchange { are_justified, are_tight }
import ./loops { have_no_instant_knot, is_instant_knot }
import ./model_clock { Id, ModelClock }

pub spec fn is_behind(clocks: [ModelClock], promises: [Int], input: Id, id: Id) -> Bool {
  clocks[id].inputs.get(input) is some(delay)
    and promises[input] + delay + clocks[id].lookahead <= promises[id]
}

// Each model in the group has an input in the group that's behind it.
pub spec fn is_deadlock(clocks: [ModelClock], promises: [Int], group: [Id]) -> Bool {
  group.size > 0 and every id in group {
    id < clocks.size and any input in group { is_behind(clocks, promises, input, id) }
  }
}

pub proof fn is_no_deadlock(clocks: [ModelClock], promises: [Int], group: List<Id>) {
  require are_justified(clocks, promises), have_no_instant_knot(clocks)
  claim not is_deadlock(clocks, promises, group)

  if is_deadlock(clocks, promises, group) and group.min_by(id => promises[id]) is some(lowest) {
    // Those that have promised least would be a knot with no lookahead or delay.
    least = group.filter(id => promises[id] == promises[lowest])

    // That contradicts what was required.
    prove is_instant_knot(clocks, least)
  }
}

pub proof fn somebody_can_act(clocks: List<ModelClock>, promises: [Int]) {
  require are_justified(clocks, promises), are_tight(clocks, promises), have_no_instant_knot(clocks)
  claim (every clock in clocks { clock.phase is :retired })
    or any clock in clocks { clock.phase is :running or clock.can_advance(promises) }

  if every clock in clocks {
    clock.phase is not :running and not clock.can_advance(promises)
  } {
    live =
      range_list(0, clocks.size).filter(id => clocks[id].phase is not :retired).map(id => Id(id))
    prove every id in live { id < clocks.size and clocks[id].phase is not :retired }
    prove every id in 0..clocks.size { clocks[id].phase is :retired or live.has(id) }
    prove every id in live {
      any input in live { is_behind(clocks, promises, input, id) }
    } by {
      prove any input, delay in clocks[id].inputs { promises[input] + delay <= clocks[id].time }
      prove any input, delay in clocks[id].inputs {
        promises[input] + delay <= clocks[id].time and is_behind(clocks, promises, input, id)
      }
    }

    is_no_deadlock(clocks, promises, live)
  }
}
