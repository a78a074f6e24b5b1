// The saved state, and what each request does to it.
import server/saved_state
import server/store
import ./messages { Answer, Refusal, Request, Sender }

// A sender's latest request, and the answer that it got.
data Exchange { request: Request, answer: Answer }

pub type State {
  // All the snow that has ever been reported, in millimeters.
  pub readonly snowfall: Int = 0,
  exchanges: store.Table<Sender, Exchange> = store.Table(),
}

pub State is store.Tables

pub const database = saved_state.Database<State>.new()

pub State is saved_state.Stored {
  fn rules(before: State, after: State, edit tx: saved_state.Tx) {
    tx.guard_rule("the total snowfall never goes down", after.snowfall >= before.snowfall)
  }
}

// Carries out a request, unless it's a repeat, which gets the answer that it got before.
pub fn State.handle(edit self, sender: Sender, request: Request) -> Answer fails Refusal {
  if @exchanges.get(sender) is some(latest) {
    if request == latest.request { return latest.answer }
    if request.number == latest.request.number { fail :reused }
    if request.number < latest.request.number { fail :stale(latest.request.number) }
  }

  answer: Answer = match request.command {
    :snow(depth) => {
      @snowfall += depth
      :ok
    }
  }

  @exchanges.put(sender, Exchange { request, answer })
  answer
}
