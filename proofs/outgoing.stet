// Why calls that are due can be ended one at a time.
part of outgoing

// Once the earliest call has ended, the others are still due in the same order.
proof fn leftovers_lose_first<Request: Owned>(
  before: Outgoing<Request>,
  after: Outgoing<Request>,
  call: Call,
) {
  require after.endpoint == before.endpoint
  require every other: Call {
    other == call or identical(after.leftover_of(other), before.leftover_of(other))
  }

  require before.wait_of(call) is some(wait)
    and after.by_deadline.entries()
      == sorted.without_key(before.by_deadline.entries(), (wait.deadline, call.serial))

  claim every now: MonotonicTime {
    if before.earliest() is some((deadline, first)) and first == call and deadline <= now {
      identical(before.leftovers(now), [(call, before.leftover_of(call))] + after.leftovers(now))
    }
  } by {
    spec entries = before.by_deadline.entries()
    spec key = (before.deadline_of(call), call.serial)
    prove entries.size > 0 and entries[0].key == key
    prove every at in 1..entries.size { key < entries[at].key }
    prove sorted.entries_below(entries, key).size == 0
    prove sorted.entries_above(entries, key) == entries[1..]
    prove after.by_deadline.entries() == entries[1..]
    prove before.due(now) == [call] + after.due(now)
    prove not after.due(now).has(call)
    prove every other in after.due(now) { other != call }
    prove identical(
      after.leftovers(now),
      after.due(now).map(other => (other, before.leftover_of(other))),
    )
  }
}
