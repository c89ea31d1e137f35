// Imports whose paths start in another scope.

import scopegraph { Builder }
import ./helpers { Space, declare_module, faults, meaning, new_builder, path }

// `root` has the module `time`, which exports a `time` of its own, and `main` is nested in `root`.
fn times() -> Builder<Text, Space, Text, Int> {
  var builder = new_builder()
  builder.nest("main", "root")
  declare_module(edit builder, "root", "time", 1, "T")
  builder.declare("T", :values, "date", 2, :exported)
  builder.declare("T", :values, "time", 3, :exported)
  builder
}

test "a path that starts outside isn't caught by a name that the importer has taken" {
  var outside = times(), inside = times()
  for name in ["time", "date"] {
    outside.import_name_by_path("main", :values, name, path("time"), name, :private, start: "root")
    inside.import_name_by_path("main", :values, name, path("time"), name, :private)
  }

  graph = outside.build()
  expect meaning(graph, "main", "time") == "3 in T, time of T"
  expect meaning(graph, "main", "date") == "2 in T, date of T"
  expect faults(graph) == []
  expect faults(inside.build())
    == ["main imports date from time.date, but part 1 is 3, which owns no scope"]
}

test "nor by what the importer's wildcards offer" {
  var builder = times()
  declare_module(edit builder, "root", "lib", 4, "L")
  declare_module(edit builder, "root", "util", 5, "U")
  declare_module(edit builder, "L", "util", 6, "V")
  builder.declare("U", :values, "f", 7, :exported)
  builder.declare("V", :values, "f", 8, :exported)
  builder.import_all_by_path("main", path("lib"), :private, start: "root")
  builder.import_all_by_path("main", path("util"), :private, start: "root")
  graph = builder.build()
  expect meaning(graph, "main", "f") == "7 in U, all of U"
  expect faults(graph) == []
}

test "a path goes out to its start's parents, and the import brings nothing into its start" {
  var builder = times()
  builder.nest("inner", "main")
  builder.declare("inner", :values, "time", 4, :exported)
  builder.import_all_by_path("inner", path("time"), :private, start: "main")
  graph = builder.build()
  expect meaning(graph, "inner", "date") == "2 in T, all of T"
  expect meaning(graph, "main", "date") == "unbound"
  expect faults(graph) == []
}

test "a path may rely on a wildcard that a later call gives its start" {
  var builder = times()
  declare_module(edit builder, "T", "zone", 4, "Z")
  builder.declare("Z", :values, "utc", 5, :exported)
  builder.import_name_by_path("main", :values, "utc", path("zone"), "utc", :private, start: "ext")
  builder.import_all_by_path("ext", path("time"), :exported, start: "root")
  graph = builder.build()
  expect meaning(graph, "main", "utc") == "5 in Z, utc of Z"
  expect faults(graph) == []
}

test "the import is left out even where its path comes back to the importer" {
  var builder = times()
  builder.nest("inner", "main")
  builder.import_name_by_path(
    "main",
    :values,
    "time",
    path("time"),
    "time",
    :private,
    start: "inner",
  )
  graph = builder.build()
  expect meaning(graph, "main", "time") == "3 in T, time of T"
  expect faults(graph) == []
}

test "a first part may be private to a start around the importer, but only exports come in" {
  var builder = times()
  builder.nest("root", "ext")
  builder.declare("ext", :values, "hidden", 4, :private)
  builder.own(4, "H")
  builder.declare("H", :values, "open", 5, :exported)
  builder.declare("H", :values, "secret", 6, :private)
  builder.import_all_by_path("main", path("hidden"), :private, start: "ext")
  builder.import_all("user", "main", :private)
  graph = builder.build()
  expect meaning(graph, "main", "open") == "5 in H, all of H"
  expect meaning(graph, "main", "secret") == "unbound, H.secret is private"
  expect meaning(graph, "main", "hidden") == "4 in ext, parent root, parent ext"
  expect meaning(graph, "user", "open") == "unbound"
  expect faults(graph) == []
}

test "a faulty import is listed under its own scope, with its start" {
  var builder = times()
  builder.import_name_by_path(
    "main",
    :values,
    "date",
    path("tmie"),
    "date",
    :private,
    start: "root",
  )
  builder.import_all_by_path("main", path("time"), :private, start: "unknown")
  builder.import_all_by_path("next", path("time"), :private, start: "a")
  graph = builder.build()
  expect graph.faulty_imports().map(faulty => faulty.start) == ["unknown", "root", "a"]
  expect faults(graph) == [
    "main imports time.* starting in unknown, but part 1 is unbound",
    "main imports date from tmie.date starting in root, but part 1 is unbound",
    "next imports time.* starting in a, but part 1 is unbound",
  ]
  expect meaning(graph, "main", "date") == "unbound, main.date needs date from the path tmie"
}

test "another start makes another import, and the importing scope is the same as none" {
  var builder = times()
  builder.import_all_by_path("main", path("nope"), :private)
  builder.import_all_by_path("main", path("nope"), :private, start: "main")
  builder.import_all_by_path("main", path("nope"), :private, start: "root")
  graph = builder.build()
  expect graph.faulty_imports().map(faulty => faulty.start) == [none, "root"]
  expect faults(graph) == [
    "main imports nope.*, but part 1 is unbound",
    "main imports nope.* starting in root, but part 1 is unbound",
  ]
}

test "imports that start in each other's scopes, and need each other, are both faulty" {
  var builder = times()
  builder.import_name_by_path("A", :values, "x", path("x"), "x", :exported, start: "B")
  builder.import_name_by_path("B", :values, "x", path("x"), "x", :exported, start: "A")
  expect faults(builder.build()) == [
    "A imports x from x.x starting in B, but part 1 is unbound"
      + " (B imports x from x.x, whose path ends at no scope)",
    "B imports x from x.x starting in A, but part 1 is unbound"
      + " (A imports x from x.x, whose path ends at no scope)",
  ]
}

test "the first part's route begins at the start" {
  var builder = times()
  builder.nest("inner", "main")
  builder.import_all_by_path("far", path("time.date"), :private, start: "inner")
  expect builder.build().faulty_imports() is [faulty]
    and faulty.fault is :bad_path(stop)
    and stop.definitions.map(found => "{found.route}") == ["[out to main, out to root]", "[]"]
}
