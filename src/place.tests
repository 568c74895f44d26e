import ./message { MessageTime, Sequence }

test "a place reads back as it was written" (time: MessageTime, sequence: Sequence) {
  position = Position { time, producer: "web-1.eu_A", sequence }
  expect Place.parse(position.text()) == Place(position)
  expect Place(position).text() == position.text()
}

expect Place.parse("start") == Place.start() and Place.start().text() == "start"
