import scopegraph { Reference }
import ./helpers { Space, describe, new_builder }

fn value(scope: Str, name: Str) -> Reference<Text, Space, Text> {
  Reference { scope, namespace: :values, name }
}

test "a qualified name finds only what the scope exports" {
  var builder = new_builder()
  builder.nest("lib", "package")
  builder.import_all("lib", "base", :exported)
  builder.declare("lib", :values, "a", 1, :exported)
  builder.declare("base", :values, "b", 2, :exported)
  builder.declare("lib", :values, "c", 3, :private)
  builder.declare("package", :values, "d", 4, :exported)
  graph = builder.build()
  expect describe(graph.resolve_export(value("lib", "a"))) == "1 in lib"
  expect describe(graph.resolve_export(value("lib", "b"))) == "2 in base, all of base"
  expect describe(graph.resolve_export(value("lib", "c"))) == "unbound, lib.c is private"
  expect describe(graph.resolve_export(value("lib", "d"))) == "unbound"
}

test "a list of references gets its answers in order" {
  var builder = new_builder()
  builder.declare("a", :values, "x", 1, :private)
  builder.declare("b", :values, "x", 2, :private)
  answers = builder.build().resolve_all([value("b", "x"), value("c", "x"), value("a", "x")])
  expect answers.map(describe) == ["2 in b", "unbound", "1 in a"]
}
