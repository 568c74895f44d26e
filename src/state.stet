// The stored data. The code that reads and changes it is in the folder state/, by subject.
part state/consumers, state/key_order, state/ledger, state/pages, state/places
part state/publishing, state/receiving, state/rules, state/trimming

import server/saved_state
import server/store
import ./message { Message, MessageTime, Name, Payload, Position, Time }
import ./place { Place, ReadFrom }
import ./producer { Destination, Producer, Status }
import ./rejection { Rejection }

const max_producers = 100_000
const max_consumers = 100_000

data Entry { payload: Payload }

// Late messages are numbered from 1, in the order that they arrived.
data LateEntry { number: Int, payload: Payload }
data LateIndexes { number: store.Index<Int> }

LateIndexes is store.Indexes<Position, LateEntry> {
  fn add_keys(edit self, _position: Position, entry: LateEntry) { @number.add_unique(entry.number) }
}

pub data ProducerIndexes { active: store.Index<(Time, Name)> }

pub ProducerIndexes is store.Indexes<Name, Producer> {
  fn add_keys(edit self, name: Name, row: Producer) {
    if row.status is :active { @active.add((row.watermark, name)) }
  }
}

pub type Producers = store.Table<Name, Producer, store.InMemory, ProducerIndexes>

pub data Consumer { committed: Place }

pub type State {
  pub readonly producers: Producers = store.Table(max_rows: max_producers),
  pub readonly consumers: store.Table<Name, Consumer> = store.Table(max_rows: max_consumers),

  // The log's messages that are earlier than the frontier are the timeline, and the rest are the
  // buffer. So publishing moves one number, however large the backlog is.
  pub readonly frontier: Time = 0,
  log: store.Table<Position, Entry, store.OnDisk> = store.Table(),
  late: store.Table<Position, LateEntry, store.OnDisk, LateIndexes> = store.Table(),

  // The timeline's messages that are earlier than the horizon are deleted, and the base is the last
  // of them, or the start if there are none.
  pub readonly horizon: Time = 0,
  pub readonly base: Place = Place.start(),
  // Whether the log still has rows from before the horizon.
  pub readonly needs_sweep: Bool = false,
}

pub State is store.Tables

pub const database = saved_state.Database<State>.new()

pub fn State.new() -> State { State {} }
