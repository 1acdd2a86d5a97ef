import ./description

const stock = """
  track a 20
  track b 20
  wagon named
  wagon box
  wagon coal count 2
  wagon long length 2
  wagon tank
  wagon gas
  bar tank from a b
  bar gas from b a b
  goal a: named
  """

test "unnamed wagons are merged only if their lengths and bars match" {
  parsed = description.parse(stock)
  merged = Merged.of(parsed.yard, parsed.goal)
  expect merged.stand_in == [0, 1, 2, 2, 4, 5, 5]
  expect merged.plan.kinds.map(kind => kind.count) == [1, 1, 3, 0, 1, 2, 0]
}

test "recasting exchanges only wagons whose lengths, bars and counts match" {
  parsed = description.parse(stock)
  var rng = random.new(1), casts = Set<Layout>()
  for _ in 0..100 {
    (start, goal) = recast(parsed.yard, [[1], [0, 2, 3, 3, 4, 5, 6]], parsed.goal, edit rng)
    expect goal == [some(start[0]), none]
    casts.add(start)
  }

  expect casts.keys().sorted() == [
    [[1], [0, 2, 3, 3, 4, 5, 6]],
    [[1], [0, 2, 3, 3, 4, 6, 5]],
    [[2], [0, 1, 3, 3, 4, 5, 6]],
    [[2], [0, 1, 3, 3, 4, 6, 5]],
  ]
}
