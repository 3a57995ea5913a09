test "tenders get 248M of 512M" {
  memory = Memory { limit: 512 << 20, used: 0 }
  expect not memory.is_over_share(248 << 20) and memory.is_over_share((248 << 20) + 1)
}

test "no tender is accepted once over two thirds of the memory is in use" {
  expect not Memory { limit: 300 << 20, used: 200 << 20 }.is_filled_by_other_things()
  expect Memory { limit: 300 << 20, used: (200 << 20) + 1 }.is_filled_by_other_things()
}

test "memory that has no limit is never short" {
  memory = Memory { limit: none, used: 1 << 50 }
  expect not memory.is_over_share(1 << 50) and not memory.is_filled_by_other_things()
}

test "a buyer's line is full at 200 jobs" { expect not is_line_full(199) and is_line_full(200) }
