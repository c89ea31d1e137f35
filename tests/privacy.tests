// What an import's path may use of a scope that the importer isn't inside.

import scopegraph { Builder }
import ./helpers { Space, declare_module, faults, meaning, new_builder, path, path_meaning }

// `lib` has the private module `secret`. `sub` is nested in `lib`, and `main` is beside it.
fn secretive(owns_scope: Bool = true) -> Builder<Text, Space, Text, Int> {
  var builder = new_builder()
  builder.nest("main", "root")
  builder.nest("lib", "root")
  builder.nest("sub", "lib")
  builder.declare("lib", :values, "secret", 1, :private)
  if owns_scope { builder.own(1, "S") }
  builder.declare("S", :values, "key", 2, :exported)
  builder
}

test "a start doesn't open a private module to an importer outside it" {
  (importer, start) = (each("main", "root"), each("lib", "sub"))
  var builder = secretive(owns_scope: each(true, false))
  if each(false, true) {
    declare_module(edit builder, "root", "secret", 3, "R")
    builder.declare("R", :values, "key", 4, :exported)
  }

  builder.import_all_by_path(importer, path("secret"), :private, start)
  graph = builder.build()
  expect meaning(graph, importer, "key") == "unbound"
  expect faults(graph) == [
    "{importer} imports secret.* starting in {start}, but part 1 is unbound"
      + " (lib has secret, but doesn't export it)",
  ]
}

test "an importer inside a scope may use what's private there" {
  var builder = secretive()
  builder.import_all_by_path("sub", path("secret"), :private, start: "lib")
  graph = builder.build()
  expect meaning(graph, "sub", "key") == "2 in S, all of S"
  expect faults(graph) == []
}

test "a path may go out from another scope to what's private in one around the importer" {
  var builder = secretive()
  builder.declare("root", :values, "shared", 3, :private)
  builder.own(3, "H")
  builder.declare("H", :values, "h", 4, :exported)
  builder.import_all_by_path("main", path("shared"), :private, start: "lib")
  graph = builder.build()
  expect meaning(graph, "main", "h") == "4 in H, all of H"
  expect faults(graph) == []
}

test "a path may use what its start re-exports from a private module" {
  var builder = secretive()
  declare_module(edit builder, "S", "api", 3, "A")
  builder.declare("A", :values, "a", 4, :exported)
  builder.import_name_by_path("lib", :values, "api", path("secret"), "api", :exported)
  builder.import_all_by_path("main", path("api"), :private, start: "lib")
  graph = builder.build()
  expect meaning(graph, "main", "a") == "4 in A, all of A"
  expect faults(graph) == []
}

test "another scope's private wildcard is passed over, with no clue" {
  var builder = secretive()
  builder.import_all("lib", "dep", :private)
  declare_module(edit builder, "dep", "util", 3, "V")
  builder.declare("V", :values, "f", 4, :exported)
  builder.import_all_by_path("main", path("util"), :private, start: "lib")
  expect faults(builder.build()) == ["main imports util.* starting in lib, but part 1 is unbound"]
  expect meaning(builder.build(), "main", "f") == "unbound"

  declare_module(edit builder, "root", "util", 5, "U")
  builder.declare("U", :values, "f", 6, :exported)
  graph = builder.build()
  expect faults(graph) == []
  expect meaning(graph, "main", "f") == "6 in U, all of U"
  expect path_meaning(graph, "lib", "util.f") == ["3 in dep, all of dep", "4 in V"]
}

test "another scope's private import by name hides, and leaves only the clue that it's private" {
  var builder = secretive()
  declare_module(edit builder, "S", "api", 3, "A")
  declare_module(edit builder, "root", "api", 4, "A")
  match each(0..3) {
    0 => builder.import_name("lib", :values, "api", "S", "api", :private)
    1 => builder.import_name_by_path("lib", :values, "api", path("secret"), "api", :private)
    else => builder.import_name_by_path("lib", :values, "api", path("nope"), "api", :private)
  }

  builder.import_all_by_path("main", path("api"), :private, start: "lib")
  expect faults(builder.build()).last()
    == "main imports api.* starting in lib, but part 1 is unbound"
      + " (lib has api, but doesn't export it)"
}
