// What the server knows about one producer.
import ./message { Time }

pub type Status = active | idle

pub data Producer {
  status: Status = :active,
  received: Size = 0,   // How many of its messages are stored, which is its last sequence number.
  watermark: Time = 0,  // It has promised to send nothing earlier than this.
}

pub fn Producer.summary(self) -> Text { "{@status.name} {@received} {@watermark}" }
