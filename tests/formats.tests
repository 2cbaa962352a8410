import awaiting { Message, Refusal, Violation }
import bytes
import codec
import json

type Sent = Message<Text, Int, u8, Bool>

const one_of_each: List<Sent> = [
  :request(1, "work"),
  :cancel(2),
  :progress(3, 50),
  :answer(4, 42),
  :failure(5, true),
  :stopped(6),
]

// The two ends may run different versions, so neither format can change.
test "messages keep their JSON" {
  expect one_of_each.map(message => json.encode(message)) == [
    `{"request":[1,"work"]}`,
    `{"cancel":2}`,
    `{"progress":[3,50]}`,
    `{"answer":[4,42]}`,
    `{"failure":[5,true]}`,
    `{"stopped":6}`,
  ]
}

test "messages keep their bytes" {
  expect one_of_each.map(message => codec.hex(bytes.encode(message)))
    == ["c218370144776f726b", "c1759a02", "c24e85031832", "c25f9d04182a", "c26a310501", "c1ac9d06"]
}

test "a message reads back from either format" (message: Sent) {
  expect json.decode<Sent>(json.encode(message)) == message
  expect bytes.try_decode<Sent>(bytes.encode(message)) == message
}

test "a number that doesn't fit is rejected as it's read" {
  expect json.try_decode<Sent>(each(`{"cancel":-1}`, `{"cancel":4294967296}`)) is none
}

test "a payload that's none or nothing reads back too" (message: Message<Int?, (), (), Text?>) {
  expect json.decode<Message<Int?, (), (), Text?>>(json.encode(message)) == message
  expect bytes.try_decode<Message<Int?, (), (), Text?>>(bytes.encode(message)) == message
}

test "a message that's cut short, or runs into the next, is rejected" (message: Sent, next: Sent) {
  encoded = bytes.encode(message)
  for size in 0..encoded.size { expect bytes.try_decode<Sent>(encoded[..size]) is none }
  expect bytes.try_decode<Sent>(encoded + bytes.encode(next)) is none

  text = json.encode(message)
  for size in 0..text.size { expect json.try_decode<Sent>(text.first_bytes(size)) is none }
  expect json.try_decode<Sent>(text + json.encode(next)) is none
}

test "JSON that isn't exactly one message is rejected" {
  text = each(
    `{}`,
    `{"ping":1}`,
    `{"cancel":1,"stopped":2}`,
    `{"cancel":1,"cancel":2}`,
    `{"cancel":1.5}`,
    `{"answer":[1]}`,
    `{"answer":[1,2,3]}`,
  )

  expect json.try_decode<Sent>(text) is none
}

test "a refusal or a violation says what went wrong" {
  expect "{Refusal.no_free_number}" == "every call number is in use"
  expect "{Refusal.disconnected}" == "the connection has ended"
  expect "{Violation.unexpected_reply(7)}" == "the peer replied to number 7, which no call holds"
  expect "{Violation.number_in_use(7)}" == "the peer reused number 7 before its call was finished"
  expect "{Violation.out_of_range(7)}"
    == "the peer made a call with number 7, which is out of range"
}
