// Receives datagrams, and sends at most one reply to each. An answer is sent only once it's on
// disk.
import error
import net
import tasks
import server/rate
import server/rules
import server/saved_state
import server/slots
import ./access { Caller, Roles, Roster }
import ./county { County }
import ./messages { Answer, Refusal, Request }
import ./protocol { Envelope }
import ./state { State, database }

// While this many requests are in progress, more wait in the socket's buffer or are dropped.
const max_requests_at_once = 256

// These are more than a radio needs. They keep one faulty sender from holding up the rest.
const sender_rate = rate.Rate { name: "requests", n: 60, per: 1m }
const sender_slots = slots.Limit { name: "requests in progress", max_per_key: 2 }

data Datagram { peer: net.Peer, bytes: List<u8> }

// Returns true if it was canceled, and false if the socket failed.
pub fn serve(socket: net.Socket, county: County, roster: Roster) -> Bool {
  tasks.workers<Datagram>(
    max_tasks: max_requests_at_once,
    limits: tasks.request_limits,
    () => receive(socket),
    datagram => handle_datagram(socket, county, roster, datagram),
  )
  tasks.is_canceled()
}

fn receive(socket: net.Socket) -> tasks.Next<Datagram> {
  var bytes = List<u8>()
  match Udp.receive(socket, edit bytes, protocol.max_message_size) {
    :ok(_, peer) => :ok(Datagram { peer, bytes })
    :refused | :timed_out => :not_yet
    :closed | :canceled | :malformed => :done
  }
}

fn handle_datagram(socket: net.Socket, county: County, roster: Roster, datagram: Datagram) {
  // A stranger gets no reply, since its address may be forged.
  envelope = protocol.parse(datagram.bytes) else return
  caller = roster.caller(envelope.token) else return
  if not rate.spend(sender_rate, caller.name, 1) { return }
  text = slots.try_run(
    sender_slots,
    caller.name,
    () => reply_text(county, roster.roles, caller, envelope),
  ) else return

  // If the reply is lost, here or on the air, the sender repeats its request.
  _ = Udp.reply(socket, datagram.peer, protocol.reply(envelope.number, text))
}

fn reply_text(county: County, roles: Roles, caller: Caller, envelope: Envelope) -> Text {
  respond(county, roles, caller, envelope) catch e {
    match e {
      Refusal(refusal) => protocol.refusal_text(refusal)
      error.Error(failure) => {
        Log.line("can't save a request from {caller.name}: {failure}")
        protocol.down_text
      }
    }
  }
}

fn respond(county: County, roles: Roles, caller: Caller, envelope: Envelope) -> Text {
  // Only what the caller sent is carried out, in its own name, and only if its role allows it.
  claim before State.handle(_, _, _, sender, request, _) {
    sender == caller.name
      and request.number == envelope.number
      and request.command == envelope.command
      and (caller.role is :truck) == (request.command is :next(_) | :park(_) | :blocked(_, _, _))
  }

  // The text is that of an answer that the store has saved.
  claim if succeeds {
    any saved_state.Database<State>.change<Answer>(_, _) returned saved {
      result == protocol.answer_text(saved)
    }
  }

  command = envelope.command else fail Refusal.syntax
  if caller.role != access.role_for(command) { fail Refusal.denied }

  request = Request { number: envelope.number, command }
  answer = database.change(rules.no_caller(), (state, tx) => {
    state.handle(county, roles, caller.name, request, tx.now)
  })

  protocol.answer_text(answer)
}
