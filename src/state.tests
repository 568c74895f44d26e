import sim
import tasks
import ./helpers { top }

test "there's room for 100,000 producers and 100,000 consumers" {
  state = State.new()
  expect state.producers.max_rows == 100_000 and state.consumers.max_rows == 100_000
}

test "only a new producer counts against the quota" {
  var state = State { producers: store.Table(max_rows: 1) }
  _ = state.join("a")
  expect state.join("b") fails Rejection.quota
  expect state.join("a") == Producer {}
}

test "an idle producer still counts against the quota" {
  var state = State { producers: store.Table(max_rows: 1) }
  _ = state.join("a")
  _ = state.set_status("a", :idle)
  expect state.join("b") fails Rejection.quota
}

fn at(time: message.MessageTime) -> Position { Position { time, producer: "a", sequence: 1 } }

// Publishes a message at time 5, and takes the frontier to 10.
fn publish_one(edit state: State) {
  _ = state.join("a")
  _ = state.receive(Message { position: at(5), payload: "x" })
  _ = state.promise("a", 1, 10)
}

test "only a new consumer counts against the quota" {
  var state = State { consumers: store.Table(max_rows: 1) }
  publish_one(edit state)
  state.commit("audit", Place(at(5)))
  expect state.commit("billing", Place(at(5))) fails Rejection.quota
  state.commit("audit", Place(at(5)))
}

test "a consumer at the start counts against the quota, and a trimmed start is refused first" {
  var state = State { consumers: store.Table(max_rows: 1) }
  state.commit("audit", Place.start())
  expect state.commit("billing", Place.start()) fails Rejection.quota
  state.commit("audit", Place.start())

  publish_one(edit state)
  state.commit("audit", Place(at(5)))
  _ = state.trim(10)
  expect state.commit("billing", Place.start()) fails Rejection.trimmed
}

test "a consumer that's forgotten leaves room for another" {
  var state = State { consumers: store.Table(max_rows: 1) }
  publish_one(edit state)
  state.commit("audit", Place(at(5)))
  state.forget("audit")
  state.commit("billing", Place(at(5)))
  expect state.commit("audit", Place(at(5))) fails Rejection.quota
}

test "a frontier that was saved far past the last message stays there" {
  var state = State { frontier: top }
  state.log.put(at(5), Entry { payload: "x" })
  state.producers.put("a", Producer { received: 1, watermark: top })
  _ = state.promise("a", 1, top)
  expect state.frontier == top
}

test "a sweep takes fewer rows if they're large, and stops at the horizon" {
  var state = State { frontier: 100 }
  for time in 0..100 {
    state.log.put(at(time), Entry { payload: if time < 50 { "x".repeat(65_536) } else { "" } })
  }

  _ = state.trim(90)
  state.sweep(1)
  expect state.log.size() == 99 and state.needs_sweep
  state.sweep(1 << 20)
  expect state.log.size() == 83 and state.needs_sweep
  state.sweep(33 * weight_of("x".repeat(65_536)) + 30 * weight_of(""))
  expect state.log.size() == 20 and state.needs_sweep
  state.sweep(1 << 20)
  expect state.log.size() == 10 and not state.needs_sweep
}

test "a read of the late queue stops rather than pass over a number" {
  var state = State.new()
  state.late.put(at(3), LateEntry { number: each(0, 2), payload: "y" })
  sim.allow_panics(1)
  expect tasks.isolated(() => state.read_late(0, 9)) fails tasks.StopReport { .. }
}

// The rest of these tests break each rule in `State.rules` on purpose, which the commands never do.
fn is_allowed(make_edit: fn(edit State)) -> Bool {
  var before = State.new()
  before.log.put(at(2), Entry { payload: "w" })
  before.late.put(at(3), LateEntry { number: 1, payload: "y" })
  publish_one(edit before)
  before.commit("audit", Place(at(5)))
  _ = before.trim(1)

  var after = copy before, tx = saved_state.fake_tx("", Moment.epoch())
  make_edit(edit after)
  saved_state.run_rules(before, after, edit tx)
  tx.broken_rule is none
}

test "the frontier can't go back" {
  expect is_allowed(state => { state.frontier = 11 })
  expect not is_allowed(state => { state.frontier = 9 })
}

test "the horizon can't go back, or pass the frontier" {
  expect is_allowed(state => { state.horizon = 2 })
  expect not is_allowed(state => { state.horizon = 0 })
  expect not is_allowed(state => { state.horizon = 11 })
}

test "what's published can't be added to, edited or removed" {
  expect is_allowed(state => state.log.put(at(10), Entry { payload: "z" }))
  expect not is_allowed(state => state.log.put(at(9), Entry { payload: "z" }))
  expect not is_allowed(state => state.log.put(at(5), Entry { payload: "z" }))
  expect not is_allowed(state => state.log.remove(at(5)))
}

test "a row from before the horizon can be removed, but not edited or added" {
  expect is_allowed(state => {
    state.horizon = 3
    state.log.remove(at(2))
  })

  (time, entry) = each((2, some(Entry { payload: "z" })), (1, Entry { payload: "z" }), (5, none))
  expect not is_allowed(state => {
    state.horizon = 5
    if entry is some(row) { state.log.put(at(time), row) } else { state.log.remove(at(time)) }
  })
}

test "the late queue can't take a message that's on time, or lose one" {
  expect is_allowed(state => state.late.put(at(9), LateEntry { number: 2, payload: "z" }))
  expect not is_allowed(state => state.late.put(at(10), LateEntry { number: 2, payload: "z" }))
  expect not is_allowed(state => state.late.remove(at(3)))
}

test "a producer can't be forgotten, or have its count or watermark lowered" {
  current = Producer { received: 1, watermark: 10 }
  expect is_allowed(state => state.producers.put("a", Producer { ..current, watermark: 11 }))
  expect not is_allowed(state => state.producers.put("a", Producer { ..current, watermark: 9 }))
  expect not is_allowed(state => state.producers.put("a", Producer { ..current, received: 0 }))
  expect not is_allowed(state => state.producers.remove("a"))
}

test "a consumer can be forgotten, but can't move back or leave the timeline" {
  expect is_allowed(state => state.consumers.put("billing", Consumer { committed: Place(at(2)) }))
  expect not is_allowed(state => state.consumers.put("audit", Consumer { committed: Place(at(2)) }))
  expect not is_allowed(state => state.consumers.put("audit", Consumer { committed: Place(at(6)) }))
  expect is_allowed(state => state.consumers.remove("audit"))
}

test "a consumer can begin at the start while that's the base, but can't go back to it" {
  at_start = Consumer { committed: Place.start() }
  expect is_allowed(state => state.consumers.put("billing", at_start))
  expect not is_allowed(state => state.consumers.put("audit", at_start))
  expect not is_allowed(state => {
    _ = state.trim(3)
    state.consumers.put("billing", at_start)
  })
}
