// The limits that README.md lists, which a user may have had to work around.

import scopegraph { Builder, Orders, Part, Reference, ascending }
import ./helpers { declare_module, faults, meaning, new_builder, path, path_meaning }

test "a mistyped direct wildcard is never reported" {
  var builder = new_builder()
  builder.nest("main", "root")
  builder.declare("root", :values, "f", 1, :exported)
  builder.declare("lib", :values, "f", 2, :exported)
  builder.import_all("main", "lbi", :private)
  graph = builder.build()
  expect meaning(graph, "main", "f") == "1 in root, parent root"
  expect faults(graph) == []
}

test "a scope can't import its own or its parent's private names" {
  var builder = new_builder()
  builder.declare("m", :values, "x", 1, :private)
  builder.import_name("m", :values, "y", "m", "x", :exported)
  builder.nest("inner", "m")
  builder.import_name("inner", :values, "x", "m", "x", :private)
  graph = builder.build()
  expect meaning(graph, "m", "x") == "1 in m"
  expect meaning(graph, "m", "y") == "unbound, m.y needs m.x, m.x is private"
  expect meaning(graph, "inner", "x") == "unbound, inner.x needs m.x, m.x is private"
  expect faults(graph) == [
    "inner imports x from m.x, but m exports no x (m has x, but doesn't export it)",
    "m imports y from m.x, but m exports no x (m has x, but doesn't export it)",
  ]
}

test "an import by name covers one namespace" {
  var builder = new_builder()
  builder.nest("main", "root")
  builder.declare("root", :values, "Point", 1, :exported)
  builder.declare("lib", :types, "Point", 2, :exported)
  builder.import_name("main", :types, "Point", "lib", "Point", :private)
  builder.import_name("main", :values, "Point", "lib", "Point", :private)
  graph = builder.build()
  expect meaning(graph, "main", "Point", :types) == "2 in lib, Point of lib"
  expect meaning(graph, "main", "Point", :values) == "unbound, main.Point needs lib.Point"
  expect graph.faulty_imports() is [faulty]
    and faulty.call == :import_name("main", :values, "Point", "lib", "Point", :private)
    and faulty.fault == :no_such_export("lib", "Point", [])
}

test "two imports of one name with different starts can break each other" {
  var builder = new_builder()
  builder.nest("inner", "main")
  builder.nest("main", "root")
  declare_module(edit builder, "root", "time", 1, "T")
  builder.declare("T", :values, "time", 2, :exported)
  for start in [none, some("inner")] {
    builder.import_name_by_path("main", :values, "time", path("time"), "time", :private, start)
  }

  graph = builder.build()
  clue = "main imports time from time.time, whose path ends at no scope"
  expect graph.resolve(Reference { scope: "main", namespace: :values, name: "time" })
      is :unbound(clues)
    and clues.map(one => "{one}") == [clue, clue]
  expect faults(graph) == [
    "main imports time from time.time starting in inner, but part 1 is unbound ({clue})",
    "main imports time from time.time, but part 1 is unbound ({clue})",
  ]
}

test "a module that's declared twice makes its imports faulty, though they still define" {
  var builder = new_builder()
  for declaration in [1, 2] {
    declare_module(edit builder, "root", "App", declaration, "A")
  }

  builder.declare("A", :values, "n", 3, :exported)
  builder.nest("file", "root")
  builder.import_name_by_path("file", :values, "n", path("App"), "n", :private)
  graph = builder.build()
  stop = "part 1 is ambiguous between 1 in root and 2 in root"
  expect meaning(graph, "file", "n") == "3 in A, n of A"
  expect path_meaning(graph, "file", "App.n") == [stop]
  expect faults(graph) == ["file imports n from App.n, but {stop}"]
}

fn none_first(a: Text?, b: Text?) -> Bool { (a else "") < (b else "") }

test "`start: none` means no start, even if none is a scope" {
  var builder = Builder<Text?, Int, Text, Int>.new(Orders {
    scope: none_first,
    namespace: ascending,
    name: ascending,
    declaration: ascending,
  })

  top: Text? = none
  builder.declare(top, 0, "lib", 1, :exported)
  builder.own(1, "A")
  builder.declare("main", 0, "lib", 2, :exported)
  builder.own(2, "B")
  builder.declare("A", 0, "x", 3, :exported)
  builder.declare("B", 0, "x", 4, :exported)

  starts_at_top = each(false, true)
  if starts_at_top {
    builder.import_all_by_path("main", [Part { namespace: 0, name: "lib" }], :private, some(top))
  } else {
    builder.import_all_by_path("main", [Part { namespace: 0, name: "lib" }], :private, start: none)
  }

  graph = builder.build()
  expect graph.resolve(Reference { scope: "main", namespace: 0, name: "x" }) is :defined(found)
    and found.scope == if starts_at_top { "A" } else { "B" }
  expect graph.faulty_imports().is_empty()
}
