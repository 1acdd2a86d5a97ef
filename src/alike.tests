import ./description

const stock = """
  track a 20
  track b 20
  wagon named
  wagon box
  wagon coal count 2
  wagon long length 2
  wagon tank
  wagon gas
  bar tank from a b
  bar gas from b a b
  goal a: named
  """

test "unnamed wagons are merged only if their lengths and bars match" {
  parsed = description.parse(stock)
  merged = Merged.of(parsed.yard, parsed.goal)
  expect merged.stand_in == [0, 1, 2, 2, 4, 5, 5]
  expect merged.plan.kinds.map(kind => kind.count) == [1, 1, 3, 0, 1, 2, 0]
}
