import ./helpers { declare_module, meaning, path, path_meaning, shapes }

test "a wildcard's path finds the outer name, and not the one that it brings in" {
  var builder = shapes()
  declare_module(edit builder, "root", "time", 6, "T")
  declare_module(edit builder, "T", "time", 7, "C")
  builder.import_all_by_path("main", path("time"), :private)
  builder.import_all_by_path("main", path("time"), :exported)
  expect meaning(builder.build(), "main", "time") == "7 in T, all of T"
}

test "inner doesn't hide outer for a first part, and the import goes on from each rival" {
  var builder = shapes()
  declare_module(edit builder, "root", "lib", 6, "L")
  declare_module(edit builder, "root", "util", 7, "U")
  declare_module(edit builder, "L", "util", 8, "V")
  builder.declare("U", :values, "f", 9, :exported)
  builder.declare("U", :values, "g", 10, :exported)
  builder.declare("V", :values, "f", 11, :exported)
  builder.import_all_by_path("main", path("lib"), :private)
  builder.import_all_by_path("main", path("util"), :private)
  graph = builder.build()
  expect meaning(graph, "main", "f") == "ambiguous: 9 in U, all of U; 11 in V, all of V"
  expect meaning(graph, "main", "g") == "10 in U, all of U"
  expect path_meaning(graph, "main", "util.f") == ["8 in L, all of L", "11 in V"]
  expect path_meaning(graph, "main", "util.g") == ["8 in L, all of L", "part 2 is unbound"]
}

test "a path may go through a cycle of re-exports by path" {
  var builder = shapes()
  declare_module(edit builder, "root", "a", 6, "A")
  declare_module(edit builder, "root", "b", 7, "B")
  builder.nest("A", "root")
  builder.nest("B", "root")
  declare_module(edit builder, "B", "deep", 8, "E")
  builder.declare("E", :values, "x", 9, :exported)
  builder.import_all_by_path("A", path("b"), :exported)
  builder.import_all_by_path("B", path("a"), :exported)
  builder.import_all_by_path("B", path("a.deep"), :exported)
  graph = builder.build()
  expect path_meaning(graph, "main", "a.x")
    == ["6 in root, parent root", "9 in E, all of B, all of E"]
}
