fn less(a: u8, b: u8) -> Bool { a < b }
fn at_most(a: u8, b: u8) -> Bool { a <= b }
fn less_ignoring_case(a: Text, b: Text) -> Bool { a.lower_ascii() < b.lower_ascii() }

test "a rank counts the different values that are smaller" (values: List<u8>, probe: u8) {
  ranking = Ranking.new(values, less)
  different = Set.of(values)
  expect ranking.size() == different.size
  if different.has(probe) {
    expect ranking.find(probe) == different.count(value => value < probe)
  } else {
    expect ranking.find(probe) is none
  }

  for value in values { expect ranking.value(ranking.rank(value)) == value }
}

test "values that the order can't tell apart share a rank" {
  ranking = Ranking<Text>.new(["b", "A", "B", "a"], less_ignoring_case)
  expect ranking.size() == 2 and ranking.rank("a") == 0 and ranking.rank("B") == 1
}

test "an order that isn't strict is refused" {
  expect Ranking<u8>.new([1], at_most) fails NotStrict {}
}
