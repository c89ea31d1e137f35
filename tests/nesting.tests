import ./helpers { meaning, new_builder }

test "the innermost declaration wins, and a scope doesn't see into its children" {
  var builder = new_builder()
  builder.nest("block", "function")
  builder.nest("function", "file")
  builder.declare("file", :values, "x", 1, :private)
  builder.declare("file", :values, "y", 2, :private)
  builder.declare("function", :values, "x", 3, :private)
  builder.declare("block", :values, "z", 4, :private)
  graph = builder.build()
  expect meaning(graph, "block", "x") == "3 in function, parent function"
  expect meaning(graph, "block", "y") == "2 in file, parent function, parent file"
  expect meaning(graph, "file", "x") == "1 in file"
  expect meaning(graph, "function", "z") == "unbound"
}

test "a name or a scope that was never mentioned is unbound" {
  var builder = new_builder()
  expect meaning(new_builder().build(), "file", "x") == "unbound"
  builder.declare("file", :values, "x", 1, :private)
  graph = builder.build()
  expect meaning(graph, "file", "y") == "unbound"
  expect meaning(graph, "other", "x") == "unbound"
  expect meaning(graph, "file", "x", :types) == "unbound"
}

test "a value doesn't hide a type of the same name" {
  var builder = new_builder()
  builder.nest("function", "file")
  builder.declare("file", :types, "point", 1, :private)
  builder.declare("function", :values, "point", 2, :private)
  graph = builder.build()
  expect meaning(graph, "function", "point", :types) == "1 in file, parent file"
  expect meaning(graph, "function", "point", :values) == "2 in function"
}

test "two declarations in a scope compete, and one that's repeated counts once" {
  var builder = new_builder()
  builder.nest("function", "file")
  builder.declare("file", :values, "x", 1, :private)
  for declaration in [3, 2, 3] {
    builder.declare("function", :values, "x", declaration, :private)
  }

  builder.declare("file", :values, "x", 1, :private)
  graph = builder.build()
  expect meaning(graph, "function", "x") == "ambiguous: 2 in function; 3 in function"
  expect meaning(graph, "file", "x") == "1 in file"
}

test "a scope has one parent, which may be given twice" {
  var builder = new_builder()
  builder.nest("b", "file")
  builder.nest("b", "file")
  _ = builder.build()
  builder.nest("b", "other")
  builder.nest("a", "file")
  builder.nest("a", "other")
  expect builder.build() fails :two_parents("a")
}

test "a scope can't be inside itself" {
  var builder = new_builder()
  builder.nest("a", "c")
  builder.nest("b", "c")
  builder.nest("c", "d")
  _ = builder.build()
  builder.nest("d", "c")
  expect builder.build() fails :nested_in_itself("c")

  var alone = new_builder()
  alone.nest("a", "a")
  expect alone.build() fails :nested_in_itself("a")
}
