// The stored data, and the rules that every change to it has to follow.
import server/saved_state
import server/store
import ./message { Message, Name, Payload, Position }
import ./producer { Producer }
import ./rejection { Rejection }

const max_producers = 100_000

data Entry { payload: Payload }

pub type State {
  pub readonly producers: store.Table<Name, Producer> = store.Table(max_rows: max_producers),
  log: store.Table<Position, Entry, store.OnDisk> = store.Table(),
}

pub State is store.Tables

pub const database = saved_state.Database<State>.new()

pub fn State.new() -> State { State {} }

pub State is saved_state.Stored {
  fn rules(_before: State, _after: State, edit _tx: saved_state.Tx) {}
}

// ## Producers

pub fn State.producer(self, name: Name) -> Producer {
  @producers.get(name) else fail Rejection.unknown
}

// Adds an active producer. One that has already joined stays as it is.
pub fn State.join(edit self, name: Name) -> Producer {
  if @producers.get(name) is some(known) { return known }
  if @producers.size() >= @producers.max_rows { fail Rejection.quota }
  @producers.insert(name, Producer {})
  Producer {}
}

// ## Messages

// Stores a producer's next message. Sending a stored message again changes nothing.
pub fn State.receive(edit self, message: Message) {
  Message { position, payload } = message
  sender = @producer(position.producer)
  if position.sequence <= sender.received {
    if @log.get(position)?.payload != payload { fail Rejection.conflict }
    return
  }

  if position.sequence > sender.received + 1 { fail Rejection.gap }
  @log.insert(position, Entry { payload })
  @producers.put(position.producer, Producer { ..sender, received: position.sequence })
}
