test "only a new producer counts against the quota" {
  var state = State { producers: store.Table(max_rows: 1) }
  _ = state.join("a")
  expect state.join("b") fails Rejection.quota
  expect state.join("a") == Producer {}
}
