// Simulated time, counted in whole ticks of a unit that the caller chooses. Whole numbers keep sums
// and ties exact, where 0.1 + 0.2 in floats would land just after 0.3.

// Half of Int's range, so that a time plus a lookahead always fits. In nanoseconds it's 146 years.
pub const max_time = (1 << 62) - 1

// What a retired model promises. It's later than any time plus any lookahead.
pub const end_of_time = 2 * max_time + 1

pub type Time = Int where 0 <= it <= max_time
pub type Lookahead = Int where 0 <= it <= max_time
pub type Delay = Int where 0 <= it <= max_time

// What a link promises, given its sender's promise. The plain sum may not fit in an Int, so it
// stops at `end_of_time`, which is past every time that can be granted.
pub fn link_promise(sender_promise: Int, delay: Delay) -> Int {
  claim result == min(sender_promise + delay, end_of_time)

  min(sender_promise, end_of_time - delay) + delay
}
