test "only a new producer counts against the quota" {
  var state = State { producers: store.Table(max_rows: 1) }
  _ = state.join("a")
  expect state.join("b") fails Rejection.quota
  expect state.join("a") == Producer {}
}

fn at(time: message.MessageTime) -> Position { Position { time, producer: "a", sequence: 1 } }

// Publishes a message at time 5, and takes the frontier to 10.
fn publish_one(edit state: State) {
  _ = state.join("a")
  _ = state.receive(Message { position: at(5), payload: "x" })
  _ = state.promise("a", 1, 10)
}

test "only a new consumer counts against the quota" {
  var state = State { consumers: store.Table(max_rows: 1) }
  publish_one(edit state)
  state.commit("audit", at(5))
  expect state.commit("billing", at(5)) fails Rejection.quota
  state.commit("audit", at(5))
}
