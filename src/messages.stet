// What a sender can ask, and what it can be told. protocol.stet turns these into text and back.

// The name of a truck, or of someone in the office.
pub type Sender = Text

// Each sender numbers its own requests, upward. Ten digits leave room to use the time in seconds.
pub type RequestNumber = Int where 1 <= it <= 9_999_999_999

pub type SnowMillimeters = Int where 1 <= it <= 1_000

pub type Command = snow(SnowMillimeters)

pub data Request { number: RequestNumber, command: Command }

pub type Answer = ok

// A refused request changes nothing, and doesn't use up its number.
pub type Refusal =
  | syntax
  | denied                        // The command is for the other role.
  | stale(latest: RequestNumber)  // The sender has since made a later request.
  | reused                        // The number was used for a different request.
