// The requests that only read, and their replies.
import ./protocol { Query }
import ./state { State }

const max_page_lines = 1_000

pub fn run(state: State, query: Query) -> Text {
  match query {
    :position(name) => "OK {state.committed(name).text()}"
    :horizon => "OK {state.horizon} {state.base.text()}"
    :consumers(after) => {
      page = state.consumers.all().after(after).limit(max_page_lines)
      listing(page.map(row => "{row.key()} {row.value().committed.text()}"))
    }
    :blocker => {
      (name, slowest) = state.blocker() else return "OK {state.frontier}"
      "OK {state.frontier} {name} {slowest.watermark}"
    }
    :producers(after) => {
      page = state.producers.all().after(after).limit(max_page_lines)
      listing(page.map(row => "{row.key()} {row.value().summary()}"))
    }
    :timeline(from, count) => {
      page = state.read_timeline(from, min(count, max_page_lines))
      listing(page.map(message => message.text()))
    }
    :late(after, count) => {
      page = state.read_late(after, min(count, max_page_lines))
      listing(page.map(((number, message)) => "{number} {message.text()}"))
    }
  }
}

fn listing(lines: [Text]) -> Text {
  var reply = "OK {lines.size}"
  for line in lines { reply.add("\n{line}") }
  reply
}
