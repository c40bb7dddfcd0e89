test "a union holds both ranges, and any gap between them" {
  (cold, warm) = (Range { coldest: -500, warmest: 100 }, Range.at(2000))
  expect cold.union(warm) == Range { coldest: -500, warmest: 2000 }
  expect warm.union(cold) == cold.union(warm) and cold.union(Range.at(0)) == cold
}
