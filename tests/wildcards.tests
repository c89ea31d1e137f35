import ./helpers { meaning, new_builder }

test "a scope's own name beats an import, and an import beats the parent" {
  var builder = new_builder()
  builder.nest("function", "file")
  builder.import_all("function", "lib", :private)
  builder.declare("function", :values, "x", 1, :private)
  builder.declare("lib", :values, "x", 2, :exported)
  builder.declare("lib", :values, "y", 3, :exported)
  builder.declare("file", :values, "y", 4, :private)
  builder.declare("file", :values, "z", 5, :private)
  builder.declare("file", :types, "y", 6, :private)
  graph = builder.build()
  expect meaning(graph, "function", "x") == "1 in function"
  expect meaning(graph, "function", "y") == "3 in lib, all of lib"
  expect meaning(graph, "function", "z") == "5 in file, parent file"
  expect meaning(graph, "function", "y", :types) == "6 in file, parent file"
}

test "an importer sees only exports, and not the parent of what it imports" {
  var builder = new_builder()
  builder.import_all("main", "lib", :private)
  builder.nest("lib", "package")
  builder.import_all("lib", "public", :exported)
  builder.import_all("lib", "helpers", :private)
  builder.declare("public", :values, "a", 1, :exported)
  builder.declare("helpers", :values, "b", 2, :exported)
  builder.declare("lib", :values, "c", 3, :private)
  builder.declare("package", :values, "d", 4, :exported)
  graph = builder.build()
  expect meaning(graph, "main", "a") == "1 in public, all of lib, all of public"
  for name in ["b", "d"] { expect meaning(graph, "main", name) == "unbound" }
  expect meaning(graph, "main", "c") == "unbound, lib.c is private"
  expect meaning(graph, "lib", "b") == "2 in helpers, all of helpers"
}

test "a scope's declaration hides what it re-exports, even if it's private" {
  var builder = new_builder()
  builder.import_all("main", "lib", :private)
  builder.import_all("lib", "base", :exported)
  builder.declare("base", :values, "x", 1, :exported)
  builder.declare("base", :values, "y", 2, :exported)
  builder.declare("base", :types, "y", 3, :exported)
  builder.declare("lib", :values, "x", 4, :exported)
  builder.declare("lib", :values, "y", 5, :private)
  graph = builder.build()
  expect meaning(graph, "main", "x") == "4 in lib, all of lib"
  expect meaning(graph, "main", "y") == "unbound, lib.y is private"
  expect meaning(graph, "main", "y", :types) == "3 in base, all of lib, all of base"
}

test "imports compete, however long their routes are" {
  var builder = new_builder()
  builder.import_all("main", "near", :private)
  builder.import_all("main", "lib", :private)
  builder.import_all("lib", "far", :exported)
  builder.declare("near", :values, "x", 2, :exported)
  builder.declare("far", :values, "x", 1, :exported)
  expect meaning(builder.build(), "main", "x")
    == "ambiguous: 1 in far, all of lib, all of far; 2 in near, all of near"
}

test "a diamond gives one definition, by the route whose scopes come first" {
  var builder = new_builder()
  for side in each(["left", "right"], ["right", "left"]) {
    builder.import_all("main", side, :private)
    builder.import_all(side, "base", :exported)
  }

  builder.declare("base", :values, "x", 1, :exported)
  expect meaning(builder.build(), "main", "x") == "1 in base, all of left, all of base"
}

test "a declaration that two scopes hold counts once, by its shorter route" {
  var builder = new_builder()
  builder.import_all("main", "a", :private)
  builder.import_all("a", "b", :exported)
  builder.import_all("main", "c", :private)
  for scope in ["b", "c"] { builder.declare(scope, :values, "x", 1, :exported) }
  expect meaning(builder.build(), "main", "x") == "1 in c, all of c"
}

test "imports may loop" {
  var builder = new_builder()
  for (scope, source) in [("a", "a"), ("a", "b"), ("b", "c"), ("c", "a")] {
    builder.import_all(scope, source, :exported)
  }

  builder.nest("a", "root")
  builder.declare("c", :values, "x", 1, :exported)
  builder.declare("root", :values, "y", 2, :exported)
  graph = builder.build()
  expect meaning(graph, "a", "x") == "1 in c, all of b, all of c"
  expect meaning(graph, "a", "y") == "2 in root, parent root"
  expect meaning(graph, "b", "y") == "unbound"
}

test "a scope that imports its parent still sees the parent's private names" {
  var builder = new_builder()
  builder.nest("tests", "lib")
  builder.import_all("tests", "lib", :private)
  builder.declare("lib", :values, "x", 1, :private)
  expect meaning(builder.build(), "tests", "x") == "1 in lib, parent lib"
}
