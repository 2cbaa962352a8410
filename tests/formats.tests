import awaiting { Message }
import bytes
import codec
import json

type Sent = Message<Text, Int, u8, Bool>

const one_of_each: List<Sent> = [
  :request(1, "work"),
  :cancel(2),
  :progress(3, 50),
  :answer(4, 42),
  :failure(5, true),
  :stopped(6),
]

// The two ends may run different versions, so neither format can change.
test "messages keep their JSON" {
  expect one_of_each.map(message => json.encode(message)) == [
    `{"request":[1,"work"]}`,
    `{"cancel":2}`,
    `{"progress":[3,50]}`,
    `{"answer":[4,42]}`,
    `{"failure":[5,true]}`,
    `{"stopped":6}`,
  ]
}

test "messages keep their bytes" {
  expect one_of_each.map(message => codec.hex(bytes.encode(message)))
    == ["c218370144776f726b", "c1759a02", "c24e85031832", "c25f9d04182a", "c26a310501", "c1ac9d06"]
}

test "a message reads back from either format" (message: Sent) {
  expect json.decode<Sent>(json.encode(message)) == message
  expect bytes.try_decode<Sent>(bytes.encode(message)) == message
}

test "a number that doesn't fit is rejected as it's read" {
  expect json.try_decode<Sent>(each(`{"cancel":-1}`, `{"cancel":4294967296}`)) is none
}
