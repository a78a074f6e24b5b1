// The text of the datagrams. README.md describes them.
import ./county { JunctionId, LaneId, SaltRate, normal_rate }
import ./directions { Leg }
import ./messages {
  Kilograms, Report, Status, Answer, Command, Refusal, RequestNumber, Run, Skip, SnowMillimeters,
}

// The most that the radio carries in one message, in either direction.
pub const max_message_size = 160

// A datagram that has the shape of a request. `command` is none if the rest makes no sense.
pub data Envelope { token: Text, number: RequestNumber, command: Command? }

pub fn parse(datagram: [u8]) -> Envelope? {
  words = (try datagram.utf8()).words().list()
  [token, number, ..] = words[..] else return none
  Envelope { token, number: try parse_number(number), command: parse_command(words[2..]) }
}

fn parse_number(word: Str) -> RequestNumber? { RequestNumber.of(try word.parse_digits(10)) }

// A dash stands for no run.
fn parse_finished(word: Str) -> RequestNumber?? {
  if word == "-" { some(none) } else { some(try parse_number(word)) }
}

fn parse_junction(word: Str) -> JunctionId? { JunctionId.of(try word.parse_digits(10)) }

fn parse_salt(word: Str) -> Kilograms? { Kilograms.of(try word.parse_digits(10)) }

fn parse_lane(from: Str, to: Str) -> LaneId? {
  LaneId { from: try parse_junction(from), to: try parse_junction(to) }
}

fn parse_command(words: [Str]) -> Command? {
  match words {
    ["NEXT", finished, position, salt] => :next(Report {
      finished: try parse_finished(finished),
      position: try parse_junction(position),
      salt: try parse_salt(salt),
    })
    ["BLOCKED", run, from, to, salt] => :blocked(
      run: try parse_finished(run),
      lane: try parse_lane(from, to),
      salt: try parse_salt(salt),
    )
    ["PARK", finished] => :park(try parse_finished(finished))
    ["SNOW", depth] => :snow(try SnowMillimeters.of(try depth.parse_digits(10)))
    ["RELEASE", truck, run] => :release(truck, try parse_number(run))
    ["STATUS"] => :status(none)
    ["STATUS", truck] => :status(truck)
    ["CLOSE", one, other] => :close((try parse_lane(one, other)).road())
    ["OPEN", one, other] => :open((try parse_lane(one, other)).road())
    ["CLOSED"] => :list_closed(0)
    ["CLOSED", skip] => :list_closed(try Skip.of(try skip.parse_digits(10)))
    ["RATE"] => :show_rate
    ["RATE", percent] => :set_rate(try SaltRate.of(try percent.parse_digits(10)))
    else => none
  }
}

pub fn answer_text(answer: Answer) -> Text {
  match answer {
    :ok => "OK"
    :run(run) => run_text(run)
    :drive_toward(_, legs) | :drive(legs) => "DRIVE {directions.text(legs)}"
    :refill(depot, salt, drive) => "REFILL {depot} {salt}kg{drive_text(drive)}"
    :wait => "WAIT"
    :stranded => "STRANDED"
    :canceled => "CANCELED"
    :status(status) => status_text(status)
    :closed(count, listed) => "CLOSED {count}{listed.map(road => " {road.text()}").join("")}"
    :rate(percent) => "RATE {percent}"
  }
}

fn run_text(run: Run) -> Text {
  rate = if run.rate == normal_rate { "" } else { " {run.rate}%" }
  "RUN {run.salt}kg{rate}{drive_text(run.drive)} PLOW {directions.text(run.plow)}"
}

fn drive_text(legs: [Leg]) -> Text {
  if legs.is_empty() { "" } else { " DRIVE {directions.text(legs)}" }
}

fn status_text(status: Status) -> Text {
  closed = if status.closed == 0 { "" } else { " {status.closed} closed" }
  lanes = "LANES {status.waiting} waiting {status.held} held{closed}"
  run = status.run else return lanes
  "{lanes} RUN {run.truck} {run.number} {run.minutes}min"
}

pub fn refusal_text(refusal: Refusal) -> Text {
  match refusal {
    :syntax => "ERR syntax"
    :denied => "ERR denied"
    :junction => "ERR junction"
    :road => "ERR road"
    :truck => "ERR truck"
    :unheld => "ERR unheld"
    :stale(latest) => "ERR stale {latest}"
    :reused => "ERR reused"
  }
}

// The request may or may not have been saved, so the sender has to repeat it.
pub const down_text = "ERR down"

// A reply begins with its request's number, so that a late one can be told from the one that's due.
pub fn reply(number: RequestNumber, text: Str) -> Text { "{number} {text}\n" }

pub proof fn a_short_answer_fits_one_message(number: RequestNumber, answer: Answer) {
  require answer.is_short()
  claim reply(number, answer_text(answer)).size <= 160
}
