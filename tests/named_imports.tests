import scopegraph { Visibility }
import ./helpers { meaning, new_builder }

test "an import by name settles a clash between wildcards" {
  var builder = new_builder()
  for (source, declaration) in [("a", 1), ("b", 2)] {
    builder.declare(source, :values, "x", declaration, :exported)
    builder.import_all("main", source, :private)
  }

  builder.import_name("main", :values, "x", "b", "x", :private)
  expect meaning(builder.build(), "main", "x") == "2 in b, x of b"
}

test "a re-export can rename, and brings in nothing else" {
  var builder = new_builder()
  builder.declare("base", :values, "old", 1, :exported)
  builder.declare("base", :types, "old", 2, :exported)
  builder.import_name("lib", :values, "new", "base", "old", :exported)
  builder.import_name("lib", :values, "mine", "base", "old", :private)
  builder.import_all("main", "lib", :private)
  graph = builder.build()
  expect meaning(graph, "main", "new") == "1 in base, all of lib, old of base"
  expect meaning(graph, "lib", "mine") == "1 in base, old of base"
  expect meaning(graph, "main", "mine") == "unbound, lib.mine is private"
  expect meaning(graph, "main", "old") == "unbound"
  expect meaning(graph, "main", "new", :types) == "unbound"
}

test "an import by name competes with a declaration, unless it's the same one" {
  var builder = new_builder()
  builder.declare("lib", :values, "x", 1, :exported)
  for scope in ["a", "b"] {
    builder.import_name(scope, :values, "x", "lib", "x", :private)
  }

  builder.declare("a", :values, "x", 2, :private)
  builder.declare("b", :values, "x", 1, :private)
  graph = builder.build()
  expect meaning(graph, "a", "x") == "ambiguous: 1 in lib, x of lib; 2 in a"
  expect meaning(graph, "b", "x") == "1 in b"
}

test "an import by name that leads nowhere still shadows, in its own namespace" {
  var builder = new_builder()
  builder.nest("function", "file")
  builder.import_all("function", "other", :private)
  builder.import_name("function", :values, "x", "lib", "x", :private)
  builder.declare("file", :values, "x", 1, :private)
  builder.declare("other", :values, "x", 2, :exported)
  builder.declare("file", :types, "x", 3, :private)
  graph = builder.build()
  expect meaning(graph, "function", "x") == "unbound, function.x needs lib.x"
  expect meaning(graph, "function", "x", :types) == "3 in file, parent file"
}

test "a route may come back to a scope for another name, and renames may loop" {
  var builder = new_builder()
  builder.import_name("a", :values, "x", "b", "y", :exported)
  builder.import_name("b", :values, "y", "a", "z", :exported)
  builder.declare("a", :values, "z", 1, :exported)
  builder.import_name("a", :values, "p", "b", "q", :exported)
  builder.import_name("b", :values, "q", "a", "p", :exported)
  graph = builder.build()
  expect meaning(graph, "a", "x") == "1 in a, y of b, z of a"
  expect meaning(graph, "a", "p") == "unbound, a.p needs b.q, b.q needs a.p"
}

test "an unbound report follows a chain of imports to where it breaks, and says each thing once" {
  var builder = new_builder()
  for declaration in [1, 2] {
    builder.import_name("main", :values, "x", "lib", "y", :private)
    builder.import_name("lib", :values, "y", "base", "z", :exported)
    builder.declare("base", :values, "z", declaration, :private)
  }

  expect meaning(builder.build(), "main", "x")
    == "unbound, main.x needs lib.y, lib.y needs base.z, base.z is private"
}

test "a wildcard that only reaches a broken import doesn't shadow the parent" {
  var builder = new_builder()
  builder.nest("function", "file")
  builder.import_all("function", "lib", :private)
  builder.import_name("lib", :values, "x", "gone", "x", :exported)
  builder.declare("file", :values, "x", 1, :private)
  expect meaning(builder.build(), "function", "x") == "1 in file, parent file"
}

test "a private import of itself is reported as broken, and not as private" {
  var builder = new_builder()
  builder.import_name("a", :values, "x", "a", "x", :private)
  expect meaning(builder.build(), "a", "x") == "unbound, a.x needs a.x"
}

test "an import that's both private and exported isn't called private" {
  var builder = new_builder()
  builder.import_all("main", "lib", :private)
  for shown in each([Visibility.private, :exported], [Visibility.exported, :private]) {
    builder.import_name("lib", :values, "x", "gone", "x", shown)
  }

  expect meaning(builder.build(), "main", "x") == "unbound, lib.x needs gone.x"
}

test "a private binding beside another that's exported gives both clues, in one order" {
  var builder = new_builder()
  builder.import_all("main", "lib", :private)
  for source in each(["base", "gone"], ["gone", "base"]) {
    shown: Visibility = if source == "base" { :private } else { :exported }
    builder.import_name("lib", :values, "x", source, "x", shown)
  }

  expect meaning(builder.build(), "main", "x") == "unbound, lib.x is private, lib.x needs gone.x"
}
