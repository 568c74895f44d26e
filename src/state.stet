// The stored data, and the rules that every change to it has to follow.
import server/saved_state
import server/store
import ./message { Name }
import ./producer { Producer }
import ./rejection { Rejection }

const max_producers = 100_000

pub type State {
  pub readonly producers: store.Table<Name, Producer> = store.Table(max_rows: max_producers),
}

pub State is store.Tables

pub const database = saved_state.Database<State>.new()

pub fn State.new() -> State { State {} }

pub State is saved_state.Stored {
  fn rules(_before: State, _after: State, edit _tx: saved_state.Tx) {}
}

// ## Producers

// Adds an active producer. One that has already joined stays as it is.
pub fn State.join(edit self, name: Name) -> Producer {
  if @producers.get(name) is some(known) { return known }
  if @producers.size() >= @producers.max_rows { fail Rejection.quota }
  @producers.insert(name, Producer {})
  Producer {}
}
