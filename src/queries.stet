// The requests that only read, and their replies.
import ./protocol { Query }
import ./state { State }

const producers_per_page = 1_000

pub fn run(state: State, query: Query) -> Text {
  match query {
    :blocker => {
      (name, slowest) = state.blocker() else return "OK {state.frontier}"
      "OK {state.frontier} {name} {slowest.watermark}"
    }
    :producers(after) => {
      page = state.producers.all().after(after).limit(producers_per_page)
      listing(page.map(row => "{row.key()} {row.value().summary()}"))
    }
  }
}

fn listing(lines: [Text]) -> Text {
  var reply = "OK {lines.size}"
  for line in lines { reply.add("\n{line}") }
  reply
}
