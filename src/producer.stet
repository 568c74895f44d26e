// What the server knows about one producer.
import ./message { Time }

pub type Status = active | idle

pub data Producer {
  status: Status = :active,
  received: Size = 0,   // Its last sequence number, which counts its deleted messages too.
  watermark: Time = 0,  // It has promised to send nothing earlier than this.
}

pub fn Producer.summary(self) -> Text { "{@status.name} {@received} {@watermark}" }

// A producer sends the highest watermark to say that it has no more messages.
pub fn Producer.has_signed_off(self) -> Bool { @watermark == Int.max_value() }

pub type Destination = timeline | late

// Decides where the producer's next message goes, when the times before `frontier` have been
// published. Returns none if the message is refused for breaking the producer's promise.
pub fn Producer.destination(self, time: Time, frontier: Time) -> Destination? {
  // Nothing enters the timeline behind the frontier, and nothing that's on time is called late.
  claim if result is some(destination) { (destination is :late) == (time < frontier) }
  claim if @status is :idle and time < frontier { result is some(:late) }

  // A producer that keeps its promise never has a message refused.
  claim if time >= @watermark { result is not none }
  claim if @status is :active and time < @watermark { result is none }

  is_published = time < frontier
  if is_published and @status is :idle { return :late }
  if time < @watermark { return none }
  if is_published { :late } else { :timeline }
}
