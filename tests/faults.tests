import ./helpers { faults, meaning, path, shapes }

test "each kind of faulty import is listed, and none fails the build" {
  var builder = shapes()
  builder.import_name_by_path("main", :values, "Square", path("shapes.round"), "Square", :private)
  builder.import_name("main", :values, "cache", "S", "cache", :private)
  for text in ["shapes.area", "shpes", "shapes.round"] {
    builder.import_all_by_path("main", path(text), :private)
  }

  graph = builder.build()
  expect meaning(graph, "main", "Circle") == "5 in R, all of R"
  expect faults(graph) == [
    "main imports cache from S.cache, but S exports no cache (S has cache, but doesn't export it)",
    "main imports shapes.area.*, but part 2 is 3, which owns no scope",
    "main imports shpes.*, but part 1 is unbound",
    "main imports Square from shapes.round.Square, but R exports no Square",
  ]
}

test "an import is listed once, as it was given, in the order of the scopes" {
  var builder = shapes()
  builder.import_name("c", :types, "x", "S", "y", :private)
  builder.import_name("c", :types, "x", "S", "y", :exported)
  builder.import_all_by_path("b", path("no"), :private)
  builder.import_all_by_path("b", path("no"), :private)
  builder.import_name("a", :values, "x", "S", "y", :private)
  builder.import_name_by_path("d", :types, "x", path("no.such"), "y", :exported)
  builder.import_name_by_path("d", :types, "x", path("no.such"), "y", :private)
  expect builder.build().faulty_imports().map(faulty => faulty.call) == [
    :import_name("a", :values, "x", "S", "y", :private),
    :import_all_by_path("b", path("no"), :private),
    :import_name("c", :types, "x", "S", "y", :exported),
    :import_name_by_path("d", :types, "x", path("no.such"), "y", :exported),
  ]
}

test "a mistyped re-export is listed, though its importers bind to a parent's name" {
  var builder = shapes()
  builder.import_name("lib", :values, "shapes", "R", "Circel", :exported)
  builder.import_all("main", "lib", :private)
  graph = builder.build()
  expect meaning(graph, "main", "shapes") == "1 in root, parent root"
  expect faults(graph) == ["lib imports shapes from R.Circel, but R exports no Circel"]
}

test "an import of an ambiguous export isn't faulty, nor is a wildcard of an empty scope" {
  var builder = shapes()
  builder.declare("S", :values, "area", 6, :exported)
  builder.import_name_by_path("main", :values, "area", path("shapes"), "area", :private)
  builder.import_all("main", "unheard of", :private)
  expect faults(builder.build()) == []
}
