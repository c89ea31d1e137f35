import scopegraph { BuildError, Clue }

// The demo's test covers steps and the other clue.
test "a clue and a failure say what's wrong in words" {
  broken: Clue<Text, Text> = :broken_import("app", "x", "lib", "y")
  expect "{broken}" == "app imports x from lib.y, which leads nowhere"
  lost: Clue<Text, Text> = :no_source("app", "x", ["a", "b"], "y")
  expect "{lost}" == "app imports x from a.b.y, whose path ends at no scope"

  errors: List<BuildError<Int>> = [
    :two_parents(1),
    :nested_in_itself(2),
    :owns_two_scopes(3, 4),
    :order_not_strict,
  ]
  expect errors.map(error => "{error}") == [
    "the scope 1 is nested in two different scopes",
    "the scope 2 is nested in itself",
    "one declaration owns both 3 and 4",
    "an order contradicts itself, so it may be using <= for <, or comparing a NaN",
  ]
}
