// Holds the messages that are on their way to one model, and hands them out in order.

import ./ticks { Time }

pub data Message<T: Owned> { time: Time, sender: Text, payload: T }

// The sequence number keeps one sender's messages for the same time in the order they were sent.
type Queued<T: Owned> { sequence: Int, message: Message<T> }

pub type Inbox<T: Owned> { queue: Heap<Queued<T>>, next_sequence: Int }
  claim is_heap(@queue.items(), comes_before)

// The messages, in no particular order.
pub spec fn Inbox.messages(self) -> [Message<T>] { @queue.items().map(queued => queued.message) }

pub fn Inbox.new() -> Inbox<T> {
  claim result.messages().size == 0

  Inbox { queue: Heap(), next_sequence: 0 }
}

pub fn Inbox.add(edit self, take message: Message<T>) {
  claim is_permutation(@messages(), (old self).messages() + [old message])

  @queue.push(Queued { sequence: @next_sequence, message }, comes_before)
  @next_sequence += 1
}

pub fn Inbox.earliest_time(self) -> Time? {
  claim every message in @messages() { result is some(earliest) and earliest <= message.time }
  claim if result is some(earliest) {
    any message in @messages() { message.time == earliest }
  }

  (try @queue.peek()).message.time
}

// Removes the messages up to and including a time, and returns them in order.
pub fn Inbox.take_through(edit self, time: Time) -> List<Message<T>> {
  claim is_permutation(@messages() + result, (old self).messages())
  claim every message in result { message.time <= time }
  claim every message in @messages() { message.time > time }
  claim are_in_order(result)

  var taken = List<Message<T>>()
  while @earliest_time() is some(earliest) and earliest <= time {
    invariant is_permutation(@messages() + taken, (old self).messages())
    invariant are_in_order(taken)
    invariant every message in taken {
      message.time <= time and every left in @messages() { may_precede(message, left) }
    }

    first = @queue.pop(comes_before) else never
    taken.push(first.message)
  }

  taken
}

// By time, and then by the sender's name.
pub spec fn are_in_order<T: Owned>(messages: [Message<T>]) -> Bool {
  every i in 1..messages.size { may_precede(messages[i - 1], messages[i]) }
}

spec fn may_precede<T: Owned>(a: Message<T>, b: Message<T>) -> Bool {
  a.time < b.time or (a.time == b.time and a.sender <= b.sender)
}

// Ties go by the sender's name and not by arrival, which depends on whose simulator ran faster.
fn comes_before<T: Owned>(a: Queued<T>, b: Queued<T>) -> Bool {
  if a.message.time != b.message.time { return a.message.time < b.message.time }
  if a.message.sender != b.message.sender { return a.message.sender < b.message.sender }
  a.sequence < b.sequence
}
