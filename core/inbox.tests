test "messages come out by time, then by sender, then in the order they were sent" {
  var inbox = Inbox<Text>.new()
  inbox.add(Message { time: 6, sender: "pump", payload: "later" })
  inbox.add(Message { time: 5, sender: "valve", payload: "fourth" })
  inbox.add(Message { time: 5, sender: "pump", payload: "second" })
  inbox.add(Message { time: 5, sender: "pump", payload: "third" })
  inbox.add(Message { time: 2, sender: "valve", payload: "first" })
  expect inbox.take_through(1).is_empty()
  expect inbox.take_through(5).map(each => each.payload) == ["first", "second", "third", "fourth"]
  expect inbox.earliest_time() == 6
}

// With so few times and senders, most generated lists have ties.
type Tick = Int where 0 <= it <= 3
type Sender = pump | tank | valve

test "an inbox agrees with a stable sort" (sent: List<(Tick, Sender)>, cut: Tick) {
  var inbox = Inbox<Int>.new(), messages = List<Message<Int>>()
  for payload, (time, sender) in sent {
    message = Message<Int> { time, sender: sender.name, payload }
    inbox.add(message)
    messages.push(message)
  }

  messages.sort_by(message => (message.time, message.sender[..]))
  expect inbox.take_through(cut) == messages.filter(message => message.time <= cut)
  expect inbox.take_through(3) == messages.filter(message => message.time > cut)
  expect inbox.earliest_time() is none
}
