// A slow, plain coordinator to compare the real one with. It shares only the package's data types.
// It raises promises by classic null messages, a lookahead at a time, and searches for all else.

import timegrant {
  Delay, Grant, Lookahead, Message, Model, Status, Time, Wait, end_of_time, max_time,
}
import ./helpers { declared_inputs }

pub type State = running | step(Time) | next_event(Time) | retired

pub data Member {
  lookahead: Int,
  inputs: Map<Text, Delay> = Map(),
  state: State,
  granted: Int = -1,
  promise: Int = 0,
  // The furthest that its lookahead has reached from any of its grants.
  reach: Int = 0,
  mail: List<Message<Int>> = [],
}

// Each call that can be refused returns whether it was accepted.
pub data Reference {
  members: Map<Text, Member> = Map(),
  // Null messages would take years to cross a long gap by short lookaheads. With this set, all the
  // promises start again from the end of time after each call, and fall until they're justified.
  skips_gaps: Bool = false,
}

pub fn Reference.admit(edit self, models: [Model]) -> Bool {
  var next = copy self
  for model in models {
    if next.members.has(model.name) { return false }
    next.members[model.name] = Member { lookahead: model.lookahead, state: :step(model.start) }
    for input in declared_inputs(model) {
      if not next.members[model.name].add_input(input.name, input.delay) { return false }
    }
  }

  if not models.all(model => declared_inputs(model).all(input => next.is_live(input.name))) {
    return false
  }

  if next.has_zero_loop() { return false }
  self = next
  @send_null_messages()
  true
}

// Tries the link, and keeps it if no grant or promise that has been made is then in doubt.
pub fn Reference.connect(edit self, sender: Str, receiver: Str, delay: Delay) -> Bool {
  if not @is_live(sender) or not @is_live(receiver) { return false }
  var next = copy self
  if not next.members[receiver].add_input(sender, delay) { return false }
  if next.has_zero_loop() { return false }
  if next.link_promise(sender, receiver) <= @members[receiver].granted { return false }
  if next.justified_promise(receiver) < @members[receiver].promise { return false }
  self = next
  true
}

pub fn Reference.retire(edit self, name: Str) -> List<Message<Int>>? {
  if not @is_live(name) { return none }
  @members[name].state = :retired
  @send_null_messages()
  @members[name].mail
}

pub fn Reference.send(edit self, sender: Str, receiver: Str, time: Int, payload: Int) -> Bool {
  if not @is_running(sender) or not @is_live(receiver) { return false }
  delay = @members[receiver].inputs.get(sender) else return false
  if time > max_time or time - @members[sender].granted < @members[sender].lookahead + delay {
    return false
  }

  if time - delay < @members[sender].promise { return false }
  @members[receiver].mail.push(Message { time, sender, payload })
  @members[receiver].mail.sort_by(each => (each.time, each.sender[..]))
  true
}

// It's none unless the sender is running, and feeds the receiver.
pub fn Reference.earliest_send(self, sender: Str, receiver: Str) -> Int? {
  if not @is_running(sender) or not @listeners(sender).has(receiver) { return none }
  @link_promise(sender, receiver)
}

pub fn Reference.request(
  edit self,
  name: Str,
  time: Int,
  is_step: Bool,
  lookahead: Lookahead?,
) -> Bool {
  if not @is_running(name) or time < @members[name].granted or time > max_time { return false }
  if lookahead is some(changed) {
    var next = copy self
    next.members[name].lookahead = changed
    if next.has_zero_loop() { return false }
    self = next
  }

  @members[name].state = if is_step { :step(time) } else { :next_event(time) }
  @send_null_messages()
  true
}

pub fn Reference.next_grant(edit self) -> Grant<Int>? {
  ready = @members.keys().filter(name => @status(name) is :ready(_))
  model = try ready.min_by(name => @members[name].due())
  edit member = @members[model]
  time = member.due()
  messages = member.mail.filter(message => message.time <= time)
  member.mail.retain(message => message.time > time)
  member.state = :running
  member.granted = time
  member.reach = max(member.reach, time + member.lookahead)
  Grant { model, time, messages }
}

pub fn Reference.status(self, name: Str) -> Status {
  member = @members[name]
  if member.state is :retired { return :retired }
  if member.state is :running { return :running(member.granted) }
  time = member.due()
  blockers =
    @members.keys().filter(other => member.inputs.has(other) and @link_promise(other, name) <= time)
  neighbor = blockers.min_by(other => @link_promise(other, name)) else return :ready(time)
  :waiting(Wait { time, neighbor, promise: @link_promise(neighbor, name) })
}

pub fn Reference.listeners(self, name: Str) -> List<Text> {
  if not @is_live(name) { return [] }
  @members.keys().filter(other => @is_live(other) and @members[other].inputs.has(name))
}

pub fn Reference.is_live(self, name: Str) -> Bool {
  @members.get(name) is some(member) and member.state is not :retired
}

fn Reference.is_running(self, name: Str) -> Bool {
  @members.get(name) is some(member) and member.state is :running
}

// It's refused if the input is already there with another delay.
fn Member.add_input(edit self, name: Str, delay: Delay) -> Bool {
  @inputs.get_or_insert(name, delay) == delay
}

fn Reference.link_promise(self, sender: Str, receiver: Str) -> Int {
  sum = i128(@members[sender].promise) + @members[receiver].inputs[sender]
  if sum > end_of_time { end_of_time } else { Int(sum) }
}

fn Member.due(self) -> Time {
  match @state {
    :step(time) => time
    :next_event(until) => if @mail.first() is some(first) { min(first.time, until) } else { until }
    :running | :retired => panic("only a waiting model has a grant due")
  }
}

fn Reference.justified_promise(self, name: Str) -> Int {
  member = @members[name]
  match member.state {
    :retired => end_of_time
    :running => member.reach
    :step(time) => max(time + member.lookahead, member.reach)
    :next_event(_) => {
      var wake: Int = member.due()
      for input, _ in member.inputs { wake = min(wake, @link_promise(input, name)) }
      max(wake + member.lookahead, member.reach)
    }
  }
}

fn Reference.send_null_messages(edit self) {
  names = @members.keys()
  if @skips_gaps {
    for name in names { @members[name].promise = end_of_time }
  }

  while names.first_where(name => @justified_promise(name) != @members[name].promise)
      is some(stale) {
    @members[stale].promise = @justified_promise(stale)
  }
}

// Strikes out the models that no remaining model feeds at once. Any that are left are fed by a
// loop.
fn Reference.has_zero_loop(self) -> Bool {
  var left = @members.keys().filter(name => @is_live(name) and @members[name].lookahead == 0)
  for _ in 0..@members.size {
    left = left.filter(
      name => @members[name].inputs.any((input, delay) => delay == 0 and left.has(input))
    )
  }

  not left.is_empty()
}
