// Reads the timeline and the late queue, a page at a time.
part of state

// A read ends early once its payloads add up to this many bytes.
const full_page_size = 256 << 10

// Whether a read that begins at `from` asks for the message at `position`.
spec fn is_asked_for(position: Position, from: ReadFrom) -> Bool {
  match from {
    :after(place) => comes_after(position, place)
    :at(time) => position.time >= time
  }
}

// The size is README.md's, so that a slip in `full_page_size` can't change the claims too.
spec fn is_full(lines: Int, payload_bytes: Int, count: Int) -> Bool {
  lines >= count or payload_bytes >= 262_144
}

// Returns up to `count` of the published messages that the read asks for.
pub fn State.read_timeline(self, from: ReadFrom, count: Int) -> List<Message> {
  claim succeeds == @may_read_from(from)

  // A consumer is never shown a message that's still in the buffer.
  claim if succeeds {
    every shown in result {
      shown.position.time < @frontier and @log.row(shown.position)?.payload == shown.payload
    }
  }

  // A page never goes backward, within itself or from the one before it.
  claim if succeeds {
    every i in 1..result.size { result[i - 1].position < result[i].position }
  }

  claim if succeeds {
    every shown in result { is_asked_for(shown.position, from) }
  }

  tested claim if succeeds and from is :after(place) and place.value is some(last) {
    every shown in result { last < shown.position }
  }

  // It skips nothing. Each published message that's asked for is on the page, unless the page is
  // full and ends before it.
  claim if succeeds {
    every position: Position {
      if @has_published(position) and is_asked_for(position, from) {
        (any shown in result { shown.position == position })
          or (is_full(result.size, result.sum(shown => shown.payload.size), count)
            and every shown in result { shown.position < position })
      }
    }
  }

  claim if succeeds { result.size <= max(count, 0) }

  // A page from a time has no deleted message, so a consumer can read on from the last line.
  claim if @is_valid() and from is :at(_) and succeeds {
    every shown in result { @has_published(shown.position) }
  }

  @check_read_from(from)
  rows = match from {
    :after(place) => @log.all().after(place.value)
    :at(time) => {
      earliest = MessageTime.of(time) else return []  // No message has the highest time.
      proof the_store_finds_where_a_time_begins(earliest)
      @log.all().from(Position.first_at(earliest))
    }
  }

  var page = List<Message>(), size = 0
  for row in rows.limit(count) {
    // The rows that are still to come are later than those on the page.
    invariant every position: Position {
      if page.last() is some(last) and _rest.rows_left().get(position) is not none {
        last.position < position
      }
    }

    invariant size == page.sum(shown => shown.payload.size)

    // The walk's limit is used up only by rows that went on the page. No walk is longer than a u32.
    invariant _rest.rows_allowed() == min(max(count, 0), 4_294_967_295) - page.size

    // No row has been passed over.
    invariant every position: Position {
      if @log.row(position) is not none and is_asked_for(position, from) {
        (any shown in page { shown.position == position })
          or (_rest.rows_left().get(position) is not none
            and every shown in page { shown.position < position })
      }
    }

    if row.key().time >= @frontier or size >= full_page_size { break }
    entry = row.value()
    size += entry.payload.size
    page.push(Message { position: row.key(), payload: entry.payload })
  }

  page
}

// Returns up to `count` of the late messages that follow number `after`, each with its number.
pub fn State.read_late(self, after: Int, count: Int) -> List<(Int, Message)> {
  require after >= 0

  // The page has stored messages, with the numbers that come next.
  claim every i, (number, shown) in result {
    number == after + 1 + i
      and @late.row(shown.position) == some(LateEntry { number, payload: shown.payload })
  }

  // It ends only at the end of the queue, or when it's full.
  claim after + result.size >= @late.count_in(:all)
    or is_full(result.size, result.sum(line => line.1.payload.size), count)
  claim result.size <= max(count, 0)

  // So it skips nothing.
  claim if @is_valid() {
    every position: Position {
      if @late.row(position) is some(entry) and entry.number > after {
        index = entry.number - after - 1
        if index < result.size {
          result[index].1.position == position
        } else {
          is_full(result.size, result.sum(line => line.1.payload.size), count)
        }
      }
    }
  }

  // A proof knows nothing of which rows an index on disk gives, so the claims rest on the panics.
  var page = List<(Int, Message)>(), size = 0
  for row in @late.all_by(it => it.number).after(after).limit(count) {
    invariant size == page.sum(line => line.1.payload.size)

    if size >= full_page_size { break }
    entry = row.value()
    if entry.number != after + 1 + page.size { panic("the late queue's index skipped a number") }
    size += entry.payload.size
    page.push((entry.number, Message { position: row.key(), payload: entry.payload }))
  }

  has_room = page.size < count and size < full_page_size
  if has_room and after + page.size < @late.size() { panic("the late queue's index ended early") }
  page
}
