// Holds the messages that are on their way to one model, and hands them out in order.

import ./ticks { Time }

pub data Message<T: Owned> { time: Time, sender: Text, payload: T }

// The sequence number keeps one sender's messages for the same time in the order they were sent.
type Queued<T: Owned> { sequence: Int, message: Message<T> }

pub type Inbox<T: Owned> { queue: Heap<Queued<T>>, next_sequence: Int }

pub fn Inbox.new() -> Inbox<T> { Inbox { queue: Heap(), next_sequence: 0 } }

pub fn Inbox.add(edit self, take message: Message<T>) {
  @queue.push(Queued { sequence: @next_sequence, message }, comes_before)
  @next_sequence += 1
}

pub fn Inbox.earliest_time(self) -> Time? { (try @queue.peek()).message.time }

// Removes the messages up to and including a time, and returns them in order.
pub fn Inbox.take_through(edit self, time: Time) -> List<Message<T>> {
  var taken = List<Message<T>>()
  while @earliest_time() is some(earliest) and earliest <= time {
    first = @queue.pop(comes_before) else panic("the queue has an earliest message")
    taken.push(first.message)
  }

  taken
}

// Ties go by the sender's name and not by arrival, which depends on whose simulator ran faster.
fn comes_before<T: Owned>(a: Queued<T>, b: Queued<T>) -> Bool {
  if a.message.time != b.message.time { return a.message.time < b.message.time }
  if a.message.sender != b.message.sender { return a.message.sender < b.message.sender }
  a.sequence < b.sequence
}
