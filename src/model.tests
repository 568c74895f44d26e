// Compares the server's replies with a slow model, written from SPEC.md and NOTES.md. Unlike the
// server, the model moves each message from a buffer to the end of a list when it's published.
import ./helpers { send }
import ./state { State }

type Who = a | b | c
type SmallTime = Int where 0 <= it <= 12

type Step =
  | send(Who, SmallTime)
  | retry(u8)
  | watermark(Who, SmallTime)
  | join(Who)
  | idle(Who)
  | resume(Who)

data Event { time: Int, name: Text, number: Int }

fn Event.request(self) -> Text { "SEND {@name} {@number} {@time} from {@name}" }
fn Event.line(self) -> Text { "{@time}:{@name}:{@number} from {@name}" }

data Source { name: Text, is_active: Bool = true, sent: Int = 0, promised: Int = 0 }

fn Source.reply(self) -> Text {
  "OK {if @is_active { "active" } else { "idle" }} {@sent} {@promised}"
}

type Model {
  sources: Map<Who, Source> = Map(),
  passed: Int = 0,
  buffer: List<Event> = [],
  published: List<Event> = [],
  late: List<Event> = [],
}

// Takes a step, and returns its request and the reply that the server should give.
fn Model.take_step(edit self, step: Step) -> (Text, Text)? {
  match step {
    :join(who) =>
      ("JOIN {who.name}", @sources.get_or_insert(who, Source { name: who.name }).reply())
    :idle(who) | :resume(who) => {
      edit source = @sources.get(who) else return none
      source.is_active = step is :resume(_)
      ("{if source.is_active { "RESUME" } else { "IDLE" }} {who.name}", source.reply())
    }
    :watermark(who, time) => {
      edit source = @sources.get(who) else return none
      if time > source.promised { source.promised = time }
      ("WATERMARK {who.name} {source.sent} {time}", source.reply())
    }
    :send(who, time) => {
      edit source = @sources.get(who) else return none
      event = Event { time, name: who.name, number: source.sent + 1 }
      is_excused = not source.is_active and time < @passed
      if time < source.promised and not is_excused { return (event.request(), "ERR promise") }
      source.sent += 1
      if time < @passed { @late.push(event) } else { @buffer.push(event) }
      @confirmation(event)
    }
    :retry(choice) => {
      events = @buffer + @published + @late
      if events.is_empty() { none } else { @confirmation(events[choice % events.size]) }
    }
  }
}

fn Model.confirmation(self, event: Event) -> (Text, Text) {
  (event.request(), if @late.has(event) { "OK late" } else { "OK timeline" })
}

fn Model.active(self) -> List<Source> { @sources.values().filter(source => source.is_active) }

fn Model.publish(edit self) {
  while not @active().is_empty() and @active().all(source => source.promised > @passed) {
    time = @passed
    due = @buffer.filter(event => event.time == time)
    @published += due.sorted_by(event => (event.name[..], event.number))
    @buffer.retain(event => event.time != time)
    @passed += 1
  }
}

fn Model.blocker(self) -> Text {
  active = @active()
  slowest = active.min_by(source => (source.promised, source.name[..])) else return "OK {@passed}"
  "OK {@passed} {slowest.name} {slowest.promised}"
}

fn listing(lines: [Text]) -> Text { "OK {lines.size}{lines.map(line => "\n{line}").join("")}" }

test "the server agrees with the model after every step" (steps: List<Step>) {
  var state = State.new(), model = Model {}
  opening: List<Step> = [:join(:b), :join(:a)]
  ending: List<Step> = [:resume(:a), :idle(:b), :idle(:c), :watermark(:a, 12)]
  for step in opening + steps + ending {
    (request, reply) = model.take_step(step) else continue
    model.publish()

    expect send(edit state, request) == reply
    expect send(edit state, "BLOCKER") == model.blocker()
    expect send(edit state, "READ start 999") == listing(model.published.map(event => event.line()))
    expect send(edit state, "LATE 0 999")
      == listing(List.filled_by(model.late.size, i => "{i + 1} {model.late[i].line()}"))
  }
}
