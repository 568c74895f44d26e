// Reads the timeline and the late queue, a page at a time.
part of state

// A read ends early once its payloads add up to this many bytes.
const full_page_size = 256 << 10

// Returns up to `count` of the published messages that follow `after`, or the first ones.
pub fn State.read_timeline(self, after: Position?, count: Int) -> List<Message> {
  // A consumer is never shown a message that's still in the buffer.
  claim if succeeds {
    every shown in result {
      shown.position.time < @frontier and @log.row(shown.position)?.payload == shown.payload
    }
  }

  // A page never goes backward, within itself or from the one before it.
  claim if succeeds {
    every i in 1..result.size { result[i - 1].position < result[i].position }
  }

  tested claim if succeeds and after is some(last) {
    every shown in result { last < shown.position }
  }

  if after is some(position) and not @is_published(position) { fail Rejection.unpublished }

  var page = List<Message>(), size = 0
  for row in @log.all().after(after).limit(count) {
    if row.key().time >= @frontier or size >= full_page_size { break }
    entry = row.value()
    size += entry.payload.size
    page.push(Message { position: row.key(), payload: entry.payload })
  }

  page
}

// Returns up to `count` of the late messages that follow number `after`, each with its number.
pub fn State.read_late(self, after: Int, count: Int) -> List<(Int, Message)> {
  var page = List<(Int, Message)>(), size = 0
  for row in @late.all_by(it => it.number).after(after).limit(count) {
    if size >= full_page_size { break }
    entry = row.value()
    size += entry.payload.size
    page.push((entry.number, Message { position: row.key(), payload: entry.payload }))
  }

  page
}
