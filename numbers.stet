// Keeps track of which numbers in a range are free to give to a call.

// Identifies a call on the connection.
pub type Number = u32

// Moves on to the next serial. It's a function so that a claim can allow its panic and no other.
// That comes after 2^56 calls or jobs, which is 2,000 years at a million a second.
pub fn count_up(edit serial: Size) { serial += 1 }

// The numbers from first to last, including both.
pub data NumberRange { first: Number, last: Number } where first <= last

pub fn NumberRange.has(self, number: Number) -> Bool { @first <= number <= @last }

// Once this many released numbers are resting, the oldest is preferred to one that was never used.
// So a pool's memory depends on how many were taken at once, and not on the size of its range.
const enough_resting = 1024

// A released number rests at the back of a line, so that a reply that's repeated finds it free.
pub type Pool { pub readonly range: NumberRange, first_unused: Int, released: Deque<Number> }
  claim @range.first <= @first_unused <= Int(@range.last) + 1
  claim every number in @resting() { @was_used(number) and @resting().count_of(number) == 1 }

pub fn Pool.new(range: NumberRange) -> Pool {
  claim result.range == range
  claim every number: Number { not result.is_taken(number) }

  Pool { range, first_unused: range.first, released: Deque() }
}

pub spec fn Pool.is_taken(self, number: Number) -> Bool {
  @was_used(number) and not @resting().has(number)
}

// The numbers that have been released and not taken again, oldest first.
pub spec fn Pool.resting(self) -> [Number] { @released.items() }

pub spec fn Pool.was_used(self, number: Number) -> Bool { @range.first <= number < @first_unused }

pub fn Pool.is_exhausted(self) -> Bool {
  claim result == every number: Number {
    if @range.has(number) { @is_taken(number) }
  }

  @released.is_empty() and @first_unused > @range.last
}

// Takes a free number, or returns none if there isn't one.
pub fn Pool.acquire(edit self) -> Number? {
  claim (result is none) == (old self).is_exhausted()
  claim if result is some(number) { @range.has(number) and not (old self).is_taken(number) }
  claim if result is none { identical(self, old self) }
  claim every number: Number {
    @is_taken(number) == (number == result or (old self).is_taken(number))
  }

  claim @range == old @range

  if @first_unused > @range.last or @released.size >= enough_resting {
    return @released.pop_front()
  }

  @first_unused += 1
  u32(@first_unused - 1)
}

// Frees a number, which rests behind the others.
//
// It isn't `pub`, or its `proved require` would make every user's release prove the package again.
internal fn Pool.release(edit self, number: Number) {
  proved require @is_taken(number)

  claim every other: Number {
    @is_taken(other) == (other != number and (old self).is_taken(other))
  }

  claim @range == old @range

  @released.push_back(number)
}
