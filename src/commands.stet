// Runs the commands, which are JOIN, SEND, WATERMARK, IDLE, RESUME and COMMIT, and gives their
// replies. The two other requests that write, TRIM and FORGET, are in retention.stet.
import ./message { Name, Position }
import ./producer { Producer }
import ./protocol { Command }
import ./state { Consumer, State }

// If the frontier moved, it didn't pass the watermark of any producer that was active before the
// batch, and that the batch didn't declare idle.
spec fn never_overtakes(before: State, after: State, batch: [Command]) -> Bool {
  every name: Name {
    is_declared_idle = any command in batch {
      command is :set_status(named, :idle) and named == name
    }

    if before.producers.row(name)?.status == :active and not is_declared_idle {
      after.producers.row(name) is some(row)
        and row.status is :active
        and (after.frontier == before.frontier or after.frontier <= row.watermark)
    }
  }
}

// Returns a line for each command. One that's rejected has edited nothing, so the rest still run.
pub fn run_all(edit state: State, batch: [Command]) -> Text {
  claim state.has_only_grown_from(old state)
  claim if (old state).is_valid() { state.is_valid() }

  // It runs each command once, in order.
  claim before run(_, command) { batch.get(run.calls.size) == some(command) }
  claim run.calls.size == batch.size

  // A producer that stays active is never overtaken, whatever else the batch does.
  claim never_overtakes(old state, state, batch)

  var replies = List<Text>()
  for done, command in batch {
    // The store compares only the two ends of a batch, so the rules have to carry through it.
    invariant state.has_only_grown_from(old state)

    // Each command waits for the producers that are active at its turn, which include these.
    invariant never_overtakes(old state, state, batch[..done])

    replies.push(run(edit state, command) catch reason { reason.reply() })
  }

  replies.join("\n")
}

// The commands that have to be accepted. All others have to be rejected.
spec fn is_acceptable(state: State, command: Command) -> Bool {
  match command {
    :join(name) => state.producers.row(name) is not none
      or state.producers.count_in(:all) < state.producers.max_rows
    :send(message) => {
      Position { time, producer: name, sequence } = message.position
      sender = state.producers.row(name) else return false
      is_stored = (state.has_put_in(:timeline, message) and time >= state.horizon)
        or state.has_put_in(:late, message)
      is_welcome = time >= sender.watermark or (sender.status is :idle and time < state.frontier)
      (sequence <= sender.received and is_stored)
        or (sequence == sender.received + 1 and is_welcome)
    }
    :watermark(name, sent, _) => state.producers.row(name) is some(known) and sent <= known.received
    :set_status(name, _) => state.producers.row(name) is not none
    :commit(name, place) => state.may_commit(name, place)
  }
}

// What the producer `name` should be once `command` has been accepted, if it was `row` before. The
// limit on `received` is only that of its type.
spec fn producer_after(command: Command, name: Name, row: Producer?) -> Producer? {
  known = row else {
    is_joining = command is :join(joiner) and joiner == name
    return if is_joining { Producer { status: :active, received: 0, watermark: 0 } } else { none }
  }

  match command {
    :send(message)
      if message.position.producer == name
        and message.position.sequence == known.received + 1
        and known.received < 1 << 56 => Producer { ..known, received: known.received + 1 }
    :watermark(promiser, _, time) if promiser == name and time > known.watermark => Producer {
      ..known,
      watermark: time,
    }
    :set_status(named, status) if named == name => Producer { ..known, status }
    else => known
  }
}

fn run(edit state: State, command: Command) -> Text {
  claim succeeds == is_acceptable(old state, command)
  claim if fails { identical(state, old state) }
  claim state.has_only_grown_from(old state)
  claim if (old state).is_valid() { state.is_valid() }

  // Whatever the command, a time is published only once every active producer has passed it. This
  // can't be in `State.rules`, since a batch may go on to add or resume a producer that's behind.
  claim state.has_waited_for_all((old state).frontier)

  // Nor does it run on past the times that producers have named, and make their next messages late.
  claim state.has_stopped_at_a_named_time((old state).frontier)

  // A producer's status, count and watermark are recorded as asked, and nothing else changes them.
  claim if succeeds {
    every name: Name {
      state.producers.row(name) == producer_after(command, name, (old state).producers.row(name))
    }
  }

  // A confirmed message is stored where its reply says.
  claim if succeeds and command is :send(message) {
    (result == "OK timeline" and state.has_put_in(:timeline, message))
      or (result == "OK late" and state.has_put_in(:late, message))
  }

  // A confirmed commit is saved, and nothing else moves a consumer.
  claim if succeeds {
    every name: Name {
      if command is :commit(consumer, place) and consumer == name {
        state.consumers.row(name) == some(Consumer { committed: place })
      } else {
        state.consumers.row(name) == (old state).consumers.row(name)
      }
    }
  }

  match command {
    :join(name) => "OK {state.join(name).summary()}"
    :send(message) => "OK {state.receive(message).name}"
    :watermark(name, sent, time) => "OK {state.promise(name, sent, time).summary()}"
    :set_status(name, status) => "OK {state.set_status(name, status).summary()}"
    :commit(name, place) => {
      state.commit(name, place)
      "OK"
    }
  }
}
