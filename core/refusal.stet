// Why a Coordinator turned a call down.

import ./ticks { Delay, Time, max_time }

pub data BackwardRequest { model: Text, time: Int, granted: Time }
pub data DelayConflict { sender: Text, receiver: Text, first: Delay, second: Delay }
pub data EarlySend { sender: Text, receiver: Text, time: Int, earliest: Int }
pub data LateLink { sender: Text, receiver: Text, promise: Int, needed: Int }
pub data Link { sender: Text, receiver: Text }

pub type Refusal =
  | unknown_model(Text)
  | name_taken(Text)
  // Each of these models is an input of the next, and the last is an input of the first. They have
  // no lookahead, and those links have no delay.
  | zero_lookahead_loop(List<Text>)
  | retired(Text)
  | still_waiting(Text)
  | cannot_rewind(BackwardRequest)
  | past_max_time(Int)
  | not_an_input(Link)
  // The time is too early for the sender's lookahead, the link's delay, or a promise already made.
  | breaks_lookahead(EarlySend)
  | sender_behind(LateLink)
  | conflicting_delays(DelayConflict)

Refusal is Shown {
  fn text(self) -> Text {
    match self {
      :unknown_model(name) => "there is no model named {name}"
      :name_taken(name) => "the name {name} is taken"
      :zero_lookahead_loop(names) => "the loop through {names.join(", ")} has no lookahead"
      :retired(name) => "{name} has retired"
      :still_waiting(name) => "{name} is still waiting for a grant"
      :cannot_rewind(request) =>
        "{request.model} can't go back to {request.time}, as it was granted {request.granted}"
      :past_max_time(time) => "{time} is after the last time, which is {max_time}"
      :not_an_input(link) => "{link.sender} isn't an input of {link.receiver}"
      :breaks_lookahead(EarlySend { sender, receiver, time, earliest }) =>
        "{sender} can't send to {receiver} for {time}, as that link's earliest time is {earliest}"
      :sender_behind(link) =>
        "{link.sender} has promised {link.promise}, and {link.receiver} needs {link.needed}"
      :conflicting_delays(DelayConflict { sender, receiver, first, second }) =>
        "the link from {sender} to {receiver} can't have a delay of both {first} and {second}"
    }
  }
}
