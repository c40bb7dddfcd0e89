test "a union holds both ranges, and any gap between them" {
  (cold, warm) = (Range { coldest: -500, warmest: 100 }, Range.at(2000))
  expect cold.union(warm) == Range { coldest: -500, warmest: 2000 }
  expect warm.union(cold) == cold.union(warm) and cold.union(Range.at(0)) == cold
}

test "a range with one limit has that limit, and all that's beyond it" {
  expect Range.at_most(100).has(each(-32_768, 100)) and not Range.at_most(100).has(101)
  expect Range.at_least(100).has(each(100, 32_767)) and not Range.at_least(100).has(99)
}
