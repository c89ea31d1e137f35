import ./helpers { meaning, new_builder }

test "owning a scope doesn't nest it" {
  var builder = new_builder()
  builder.declare("root", :values, "lib", 1, :exported)
  builder.own(1, "L")
  expect meaning(builder.build(), "L", "lib") == "unbound"
}

test "a declaration owns at most one scope, though several may own the same one" {
  var builder = new_builder()
  builder.own(1, "S")
  builder.own(1, "S")
  builder.own(2, "S")
  _ = builder.build()
  builder.own(1, "R")
  expect builder.build() fails :owns_two_scopes("R", "S")
}

test "a fault of nesting is reported before a declaration that owns two scopes" {
  var builder = new_builder()
  builder.own(1, "a")
  builder.own(1, "b")
  builder.nest("z", "z")
  expect builder.build() fails :nested_in_itself("z")
}

type Few = Int where 0 <= it < 5

test "the failure names the first declaration's first two scopes" (ownings: List<(Few, Few)>) {
  var builder = new_builder()
  for (declaration, scope) in ownings { builder.own(declaration, "{scope}") }
  for declaration in 0..5 {
    owned =
      Set.of(ownings.filter(pair => pair.0 == declaration).map(pair => pair.1)).keys().sorted()
    if owned.size > 1 {
      expect builder.build() fails :owns_two_scopes("{owned[0]}", "{owned[1]}")
      return
    }
  }

  _ = builder.build()
}
