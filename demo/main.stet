// Binds the names of a small program, as a compiler would. `geometry` and `units` re-export each
// other, and `app` imports `geometry` and `legacy`. `draw` gives its imports by path, with
// mistakes.

import scopegraph {
  Answer, Builder, Definition, NamePath, Orders, Part, PathAnswer, Reference, ascending,
}

type Kind = types | values
data Decl { file: Text, line: Int }

Decl is Shown {
  fn text(self) -> Text { "{@file}:{@line}" }
}

fn kind_before(a: Kind, b: Kind) -> Bool { a.name < b.name }
fn decl_before(a: Decl, b: Decl) -> Bool { (a.file[..], a.line) < (b.file[..], b.line) }

fn main() {
  var builder = Builder<Text, Kind, Text, Decl>.new(Orders {
    scope: ascending,
    namespace: kind_before,
    name: ascending,
    declaration: decl_before,
  })

  builder.declare("units", :types, "Meters", Decl { file: "units", line: 1 }, :exported)
  builder.declare("units", :values, "scale", Decl { file: "units", line: 2 }, :exported)
  builder.declare("units", :values, "epsilon", Decl { file: "units", line: 3 }, :private)
  builder.import_all("units", "geometry", :exported)

  builder.declare("geometry", :types, "Point", Decl { file: "geometry", line: 1 }, :exported)
  builder.import_all("geometry", "units", :exported)

  builder.declare("legacy", :values, "scale", Decl { file: "legacy", line: 1 }, :exported)
  builder.import_name("legacy", :types, "Length", "units", "Meters", :exported)

  builder.import_all("app", "geometry", :private)
  builder.import_all("app", "legacy", :private)
  builder.nest("main", "app")
  builder.declare("main", :values, "Point", Decl { file: "app", line: 4 }, :private)

  // `root` declares the package `lib`, which declares the module `shapes`.
  (lib, shapes) = (Decl { file: "root", line: 1 }, Decl { file: "lib", line: 1 })
  builder.declare("root", :types, "lib", lib, :exported)
  builder.own(lib, "lib")
  builder.declare("lib", :types, "shapes", shapes, :exported)
  builder.own(shapes, "geometry")

  builder.nest("draw", "root")
  builder.import_all_by_path("draw", path("s"), :private)
  builder.import_name_by_path("draw", :types, "s", path("lib"), "shapes", :private)
  builder.import_all_by_path("draw", path("lib.shpes"), :private)
  builder.import_name_by_path("draw", :values, "tiny", path("s"), "epsilon", :private)

  // `plot` has a `lib` of its own, so it starts its path in `root`, as `crate.lib.shapes.*` does.
  builder.nest("plot", "root")
  builder.declare("plot", :types, "lib", Decl { file: "plot", line: 1 }, :private)
  builder.import_all_by_path("plot", path("lib.shapes"), :private, start: "root")

  graph = builder.build()
  uses: List<(Kind, Text)> = [
    (:values, "Point"),
    (:types, "Point"),
    (:types, "Length"),
    (:values, "scale"),
    (:values, "epsilon"),
  ]

  for (namespace, name) in uses {
    answer = graph.resolve(Reference { scope: "main", namespace, name })
    Console.print("{name} in {namespace.name}: {describe(answer)}")
  }

  for text in ["Point", "lib.shapes.Meters", "s.Point.x"] {
    Console.print("{text} in draw:{describe_path(graph.resolve_path("draw", path(text)))}")
  }

  Console.print("Point in plot:{describe_path(graph.resolve_path("plot", path("Point")))}")
  for faulty in graph.faulty_imports() { Console.print("faulty: {faulty}") }
}

// In this language, modules share the namespace of types.
fn path(text: Str) -> NamePath<Kind, Text> {
  text.split('.').map(name => Part<Kind, Text> { namespace: :types, name })
}

fn describe_path(answer: PathAnswer<Text, Text, Decl>) -> Text {
  match answer {
    :defined(definitions) => describe_each(definitions)
    :stopped(stop) => describe_each(stop.definitions) + "\n  {stop}"
  }
}

fn describe_each(definitions: [Definition<Text, Text, Decl>]) -> Text {
  definitions.map(one => "\n  {describe_definition(one)}").join("")
}

fn describe(answer: Answer<Text, Text, Decl>) -> Text {
  match answer {
    :defined(definition) => describe_definition(definition)
    :ambiguous(rivals) => "ambiguous" + describe_each(rivals)
    :unbound(clues) => "unbound" + clues.map(clue => "\n  {clue}").join("")
  }
}

fn describe_definition(definition: Definition<Text, Text, Decl>) -> Text {
  "{definition.declaration}" + definition.route.map(step => ", {step}").join("")
}
