import ./helpers { declare_module, faults, meaning, path, path_meaning, shapes }

test "a wildcard's path finds the outer name, and not the one that it brings in" {
  var builder = shapes()
  declare_module(edit builder, "root", "time", 6, "T")
  declare_module(edit builder, "T", "time", 7, "C")
  builder.import_all_by_path("main", path("time"), :private)
  builder.import_all_by_path("main", path("time"), :exported)
  expect meaning(builder.build(), "main", "time") == "7 in T, all of T"
  expect faults(builder.build()) == []
}

test "inner doesn't hide outer for a first part, and the import goes on from each rival" {
  var builder = shapes()
  declare_module(edit builder, "root", "lib", 6, "L")
  declare_module(edit builder, "root", "util", 7, "U")
  declare_module(edit builder, "L", "util", 8, "V")
  builder.declare("U", :values, "f", 9, :exported)
  builder.declare("U", :values, "g", 10, :exported)
  builder.declare("V", :values, "f", 11, :exported)
  builder.import_all_by_path("main", path("lib"), :private)
  builder.import_all_by_path("main", path("util"), :private)
  graph = builder.build()
  expect meaning(graph, "main", "f") == "ambiguous: 9 in U, all of U; 11 in V, all of V"
  expect meaning(graph, "main", "g") == "10 in U, all of U"
  expect path_meaning(graph, "main", "util.f") == ["8 in L, all of L", "11 in V"]
  expect path_meaning(graph, "main", "util.g") == ["8 in L, all of L", "part 2 is unbound"]
  expect faults(graph)
    == ["main imports util.*, but part 1 is ambiguous between 7 in root and 8 in L"]
}

test "a path may go through a cycle of re-exports by path" {
  var builder = shapes()
  declare_module(edit builder, "root", "a", 6, "A")
  declare_module(edit builder, "root", "b", 7, "B")
  builder.nest("A", "root")
  builder.nest("B", "root")
  declare_module(edit builder, "B", "deep", 8, "E")
  builder.declare("E", :values, "x", 9, :exported)
  builder.import_all_by_path("A", path("b"), :exported)
  builder.import_all_by_path("B", path("a"), :exported)
  builder.import_all_by_path("B", path("a.deep"), :exported)
  graph = builder.build()
  expect path_meaning(graph, "main", "a.x")
    == ["6 in root, parent root", "9 in E, all of B, all of E"]
  expect faults(graph) == []
}

test "a path may start at a name that a later call imports" {
  var builder = shapes()
  builder.import_all_by_path("main", path("r"), :private)
  builder.import_name_by_path("main", :values, "r", path("shapes"), "round", :private)
  graph = builder.build()
  expect meaning(graph, "main", "Circle") == "5 in R, all of R"
  expect path_meaning(graph, "main", "r.Circle") == ["2 in S, round of S", "5 in R"]
  expect faults(graph) == []
}

test "an import by name doesn't hide its own path, even if it's said both ways" {
  var builder = shapes()
  declare_module(edit builder, "root", "time", 6, "T")
  declare_module(edit builder, "T", "time", 7, "C")
  builder.import_name_by_path("main", :values, "time", path("time"), "time", :private)
  builder.import_name_by_path("main", :values, "time", path("time"), "time", :exported)
  builder.import_all("user", "main", :private)
  graph = builder.build()
  expect meaning(graph, "main", "time") == "7 in T, time of T"
  expect meaning(graph, "user", "time") == "7 in T, all of main, time of T"
  expect faults(graph) == []
}

test "imports that could be found only through one another bring in nothing, and still hide" {
  var builder = shapes()
  declare_module(edit builder, "root", "p", 6, "S")
  declare_module(edit builder, "root", "q", 7, "S")
  builder.import_name_by_path("main", :values, "p", path("q"), "round", :private)
  builder.import_name_by_path("main", :values, "q", path("p"), "round", :private)
  graph = builder.build()
  expect meaning(graph, "main", "p") == "unbound, main.p needs round from the path q"
  expect faults(graph) == [
    "main imports p from q.round, but part 1 is unbound"
      + " (main imports q from p.round, whose path ends at no scope)",
    "main imports q from p.round, but part 1 is unbound"
      + " (main imports p from q.round, whose path ends at no scope)",
  ]

  builder.own(6, "R")
  expect builder.build() fails :owns_two_scopes("R", "S")
}

test "an import whose path ends at a scope leaves the clues that an import of that scope would" {
  var builder = shapes()
  builder.import_name_by_path("main", :values, "c", path("shapes"), "cache", :private)
  builder.import_all("user", "main", :private)
  broken = "main.c needs S.cache, S.cache is private"
  expect meaning(builder.build(), "main", "c") == "unbound, {broken}"
  expect meaning(builder.build(), "user", "c") == "unbound, main.c is private"

  builder.import_name("main", :values, "c", "S", "cache", :exported)
  expect meaning(builder.build(), "main", "c") == "unbound, {broken}"
  expect meaning(builder.build(), "user", "c") == "unbound, {broken}"
}
