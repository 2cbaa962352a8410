test "each number is given once until it's released" {
  var pool = Pool(NumberRange { first: 7, last: 8 })
  expect pool.acquire() == 7 and pool.acquire() == 8
  expect pool.is_exhausted() and pool.acquire() is none
  pool.release(7)
  expect pool.acquire() == 7 and pool.acquire() is none
}

test "a range can end at the largest number" {
  var pool = Pool(NumberRange { first: 0xffff_ffff, last: 0xffff_ffff })
  expect pool.acquire() == 0xffff_ffff and pool.acquire() is none
}

test "a steady turnover needs no more memory, however wide the range" {
  var pool = Pool(NumberRange { first: 0, last: 0xffff_ffff })
  for _ in 0..10_000 { pool.release(pool.acquire() else panic("the range is wide")) }
  expect pool.released.size == 1024 and pool.first_unused == 1024
}
