// The rules that the store checks before it saves any change.
part of state

pub State is saved_state.Stored {
  // This runs after every change, and nothing is saved if a rule is broken.
  fn rules(before: State, after: State, edit tx: saved_state.Tx) {
    kept_frontier_advances =
      tx.keeps_rule("the frontier never goes back", after.frontier >= before.frontier)
    proved require kept_frontier_advances

    horizon_advances =
      after.horizon == before.horizon or before.horizon < after.horizon <= after.frontier
    kept_horizon_advances =
      tx.keeps_rule("the horizon never goes back, or past the frontier", horizon_advances)
    proved require kept_horizon_advances

    timeline_is_fixed = after.log.all_changes(
      before.log,
      (position, old_entry, new_entry) => match old_entry {
        none => position.time >= before.frontier
        some(_) => new_entry is none and position.time < after.horizon
      },
    )
    kept_timeline_is_fixed = tx.keeps_rule(
      "the log only gains messages that weren't published, and loses those before the horizon",
      timeline_is_fixed,
    )
    proved require kept_timeline_is_fixed

    late_is_late = after.late.all_changes(
      before.late,
      (position, old_entry, _) => old_entry is none and position.time < after.frontier,
    )
    kept_late_is_late =
      tx.keeps_rule("the late queue only gains messages, at times that are published", late_is_late)
    proved require kept_late_is_late

    producers_advance = after.producers.all_changes(before.producers, (_, old_row, new_row) => {
      current = new_row else return false
      previous = old_row else return true
      current.received >= previous.received and current.watermark >= previous.watermark
    })

    kept_producers_advance = tx.keeps_rule(
      "a producer is never forgotten, and its count and watermark never go down",
      producers_advance,
    )
    proved require kept_producers_advance

    commits_advance = after.consumers.all_changes(before.consumers, (_, old_row, new_row) => {
      consumer = new_row else return true  // It has been forgotten.
      if old_row is some(previous) and consumer.committed.is_earlier_than(previous.committed) {
        return false
      }

      after.is_place(consumer.committed)
    })

    kept_commits_advance = tx.keeps_rule(
      "a commit only moves forward, to a published message or the base",
      commits_advance,
    )
    proved require kept_commits_advance

    // Only the tests that break a rule on purpose skip the proof, as package.stet makes sure.
    if not tx.skips_proof {
      proved require if before.is_valid() { after.is_valid() }
    }
  }
}

// What a command may do to the state. That's less than `rules` allows, since no command trims,
// sweeps or forgets a consumer. Each command claims this, and it carries over from one to the next,
// which is how a whole batch is proved to meet `rules`.
pub spec fn State.has_only_grown_from(self, before: State) -> Bool {
  log_only_grew = every position: Position {
    identical(@log.row(position), before.log.row(position))
      or (before.log.row(position) is none and position.time >= before.frontier)
  }

  late_only_grew = every position: Position {
    identical(@late.row(position), before.late.row(position))
      or (before.late.row(position) is none and position.time < @frontier)
  }

  producers_advanced = every name: Name {
    if before.producers.row(name) is some(previous) {
      @producers.row(name) is some(current)
        and current.received >= previous.received
        and current.watermark >= previous.watermark
    }
  }

  commits_advanced = every name: Name {
    identical(@consumers.row(name), before.consumers.row(name))
      or (@consumers.row(name) is some(consumer)
        and @has_place(consumer.committed)
        and if before.consumers.row(name) is some(previous) {
          not consumer.committed.is_earlier_than(previous.committed)
        })
  }

  @frontier >= before.frontier
    and @horizon == before.horizon
    and @base == before.base
    and log_only_grew
    and late_only_grew
    and producers_advanced
    and commits_advanced
}
