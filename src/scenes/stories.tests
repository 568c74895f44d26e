// Compares the running server with the slow model. Unlike the tests in model.tests, these go
// through the connection's batches, the store's rules and the tables on disk.
import server/scenarios { kill, power_loss, send_sigterm, start }
import ../model { Exchange, Story, TimeChoice }
import ./harness { check_exchanges, with_server }

with scenarios

pub type Restart = kill | power_loss | shutdown

// Sends each batch in one write, and follows it with the next of the `restarts`, which repeat.
pub fn check_batches(batches: [List<Exchange>], restarts: [Restart?; 3], before_batch: fn(Int)) {
  with_server(() => {
    var connection = "first"
    for i, batch in batches {
      before_batch(i)
      check_exchanges(connection, batch.map(it => (it.request, it.reply)), may_pause: true)

      restart = restarts[i % restarts.size] else continue
      match restart {
        :kill => kill()
        :power_loss => power_loss()
        :shutdown => send_sigterm()
      }

      start([])
      connection = "after batch {i}"
    }
  })
}

fn check_story(story: Story, restarts: [Restart?; 3]) {
  check_batches(story.exchanges(), restarts, before_batch: _ => {})
}

test "the running server agrees with the model, across restarts" (
  story: Story,
  restarts: [Restart?; 3],
) {
  check_story(story, restarts)
}

test "the running server agrees with the model when there's a timeline to trim" (
  story: Story,
  times: [TimeChoice; 6],
  committed: u8,
  restarts: [Restart?; 3],
) {
  check_story(story.with_a_consumer(times, committed), restarts)
}
