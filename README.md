# mergelog

A TCP server that merges many producers' messages into one replayable timeline.
