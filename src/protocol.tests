test "a payload is kept exactly as it was sent" {
  payload = each("", " two  spaces ", "é\t1:a:1")
  expect parse("SEND web 1 10 {payload}") is :command(:send(sent)) and sent.payload == payload
}

test "a line with the wrong shape is a syntax error" {
  line = each("", "HELLO", "join web", "JOIN", "JOIN a b", "TRIM", "SEND web 1 10", "READ @20")
  expect parse(line) fails Rejection.syntax
}

expect parse([0xff]) fails Rejection.syntax

test "an argument that's out of range is invalid" {
  line = each(
    "JOIN ",
    "JOIN a:b",
    "FORGET a:b",
    "TRIM -1",
    "TRIM 9223372036854775808",
    "READ start 0",
    "READ start 1 60001",
    "READ start 1 9223372036854775807",
    "READ 10:web 1",
    "READ 10:web:1:1 1",
    "READ @ 10",
    "READ @-1 10",
    "READ @+1 10",
    "READ @@1 10",
    "READ @start 10",
    "READ @9223372036854775808 10",
    "READ @20:a:2 10",
    "READ @20 0",
    "READ @20 1 60001",
    "READ 20 10",
    "COMMIT audit @20",
    "LATE @0 10",
    "LATE -1 1",
    "SEND web 0 10 x",
    "SEND web 1 -1 x",
    "SEND web 1 9223372036854775807 x",
    "SEND web 9223372036854775808 1 x",
    "SEND web 1 10 x\r11:db:1 forged",
  )
  expect parse(line) fails Rejection.invalid
}

test "names and payloads may be as long as their limits, and no longer" {
  expect parse("JOIN {"n".repeat(64)}") is :command(:join(_))
  expect parse("JOIN {"n".repeat(65)}") fails Rejection.invalid
  expect parse("SEND web 1 10 {"x".repeat(65_536)}") is :command(:send(_))
  expect parse("SEND web 1 10 {"x".repeat(65_537)}") fails Rejection.invalid
}

test "a read may begin at any time that a watermark may have" (time: Time) {
  expect parse("READ @{time} 1") is :query(:timeline(:at(parsed), _)) and parsed == time
}
