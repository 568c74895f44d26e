// The requests that only read, and their replies.
import ./message { Position }
import ./protocol { Query }
import ./state { State }

const max_page_lines = 1_000

pub fn run(state: State, query: Query) -> Text {
  match query {
    :position(name) => "OK {text_or_start(state.committed(name))}"
    :horizon => "OK {state.horizon} {text_or_start(state.base)}"
    :consumers(after) => {
      page = state.consumers.all().after(after).limit(max_page_lines)
      listing(page.map(row => "{row.key()} {text_or_start(row.value().committed)}"))
    }
    :blocker => {
      (name, slowest) = state.blocker() else return "OK {state.frontier}"
      "OK {state.frontier} {name} {slowest.watermark}"
    }
    :producers(after) => {
      page = state.producers.all().after(after).limit(max_page_lines)
      listing(page.map(row => "{row.key()} {row.value().summary()}"))
    }
    :timeline(start, count) => {
      page = state.read_timeline(start, min(count, max_page_lines))
      listing(page.map(message => message.text()))
    }
    :late(after, count) => {
      page = state.read_late(after, min(count, max_page_lines))
      listing(page.map(((number, message)) => "{number} {message.text()}"))
    }
  }
}

fn text_or_start(position: Position?) -> Text { position?.text() else "start" }

fn listing(lines: [Text]) -> Text {
  var reply = "OK {lines.size}"
  for line in lines { reply.add("\n{line}") }
  reply
}
