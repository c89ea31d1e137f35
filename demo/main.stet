// Binds the names of a small program, as a compiler would. `geometry` and `units` re-export each
// other, and `app` imports `geometry` and `legacy`.

import scopegraph { Answer, Builder, Definition, Orders, Reference, ascending }

type Kind = types | values
data Decl { file: Text, line: Int }

fn kind_before(a: Kind, b: Kind) -> Bool { a.name < b.name }
fn decl_before(a: Decl, b: Decl) -> Bool { (a.file[..], a.line) < (b.file[..], b.line) }

fn main() {
  var builder = Builder<Text, Kind, Text, Decl>.new(Orders {
    scope: ascending,
    namespace: kind_before,
    name: ascending,
    declaration: decl_before,
  })

  builder.declare("units", :types, "Meters", Decl { file: "units", line: 1 }, :exported)
  builder.declare("units", :values, "scale", Decl { file: "units", line: 2 }, :exported)
  builder.declare("units", :values, "epsilon", Decl { file: "units", line: 3 }, :private)
  builder.import_all("units", "geometry", :exported)

  builder.declare("geometry", :types, "Point", Decl { file: "geometry", line: 1 }, :exported)
  builder.import_all("geometry", "units", :exported)

  builder.declare("legacy", :values, "scale", Decl { file: "legacy", line: 1 }, :exported)
  builder.import_name("legacy", :types, "Length", "units", "Meters", :exported)

  builder.import_all("app", "geometry", :private)
  builder.import_all("app", "legacy", :private)
  builder.nest("main", "app")
  builder.declare("main", :values, "Point", Decl { file: "app", line: 4 }, :private)

  graph = builder.build()
  uses: List<(Kind, Text)> = [
    (:values, "Point"),
    (:types, "Point"),
    (:types, "Length"),
    (:values, "scale"),
    (:values, "epsilon"),
  ]

  for (namespace, name) in uses {
    answer = graph.resolve(Reference { scope: "main", namespace, name })
    Console.print("{name} in {namespace.name}: {describe(answer)}")
  }
}

fn describe(answer: Answer<Text, Text, Decl>) -> Text {
  match answer {
    :defined(definition) => describe_definition(definition)
    :ambiguous(rivals) => "ambiguous" + rivals.map(one => "\n  {describe_definition(one)}").join("")
    :unbound(clues) => "unbound" + clues.map(clue => "\n  {clue}").join("")
  }
}

fn describe_definition(definition: Definition<Text, Text, Decl>) -> Text {
  place = "{definition.declaration.file}:{definition.declaration.line}"
  place + definition.route.map(step => ", {step}").join("")
}
