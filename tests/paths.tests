import scopegraph { NamePath, Part }
import ./helpers { Space, declare_module, path_meaning, shapes }

test "a path gives each part's definition, or says where it stopped" {
  var builder = shapes()
  builder.declare("main", :types, "shapes", 6, :exported)
  graph = builder.build()
  root = "1 in root, parent root"
  expect path_meaning(graph, "main", "shapes.round.Circle") == [root, "2 in S", "5 in R"]
  expect path_meaning(graph, "main", "shapes.cache.x")
    == [root, "part 2 is unbound (S has cache, but doesn't export it)"]
  expect path_meaning(graph, "main", "shapes.area") == [root, "3 in S"]
  expect path_meaning(graph, "main", "shapes.area.x")
    == [root, "3 in S", "part 2 is 3, which owns no scope"]
  expect path_meaning(graph, "nowhere", "shapes.area") == ["part 1 is unbound"]
}

test "an ambiguous part stops a reference, even if its rivals own one scope" {
  var builder = shapes()
  declare_module(edit builder, "S", "round", 6, "R")
  expect path_meaning(builder.build(), "root", "shapes.round.Circle")
    == ["1 in root", "part 2 is ambiguous between 2 in S and 6 in S"]
}

test "a later part follows re-exports, and never goes out to a parent" {
  var builder = shapes()
  builder.nest("S", "root")
  builder.import_all("S", "R", :exported)
  graph = builder.build()
  expect path_meaning(graph, "root", "shapes.Circle") == ["1 in root", "5 in R, all of R"]
  expect path_meaning(graph, "root", "shapes.shapes") == ["1 in root", "part 2 is unbound"]
}

test "each part has its own namespace" {
  var builder = shapes()
  builder.declare("S", :types, "area", 6, :exported)
  path: NamePath<Space, Text> = [
    Part { namespace: :values, name: "shapes" },
    Part { namespace: :types, name: "area" },
  ]
  expect builder.build().resolve_path("main", path) is :defined(found)
    and found.map(one => one.declaration) == [1, 6]
}

test "a path can't be empty" { expect NamePath<Space, Text>.of([]) is none }
