// Why a request was rejected. The client gets "ERR" and the case's name.
pub type Rejection =
  | syntax       // The line isn't a command with the right number of arguments.
  | invalid      // An argument is malformed or out of range.
  | quota        // The server already has as many producers, or consumers, as it allows.
  | unknown      // No producer of that name has joined.
  | gap          // One of the producer's earlier messages hasn't been stored.
  | conflict     // The producer has already used that sequence number for a different message.
  | promise      // The message is earlier than its producer's own watermark.
  | unpublished  // The timeline has no message at that position.
  | trimmed      // That part of the timeline is earlier than the horizon, and has been deleted.
  | backward     // The consumer has already committed a later position.

pub fn Rejection.reply(self) -> Text { "ERR {@name}" }
