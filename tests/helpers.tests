import scopegraph { Answer, Builder, Clue, Definition, Graph, Orders, Reference, ascending }

pub type Space = types | values

pub fn space_before(a: Space, b: Space) -> Bool { a.name < b.name }

// Scopes and names are words, and a declaration is a number.
pub fn new_builder() -> Builder<Text, Space, Text, Int> {
  Builder.new(Orders {
    scope: ascending,
    namespace: space_before,
    name: ascending,
    declaration: ascending,
  })
}

// Puts an answer in a few words, such as "7 in file, parent file".
pub fn meaning(
  graph: Graph<Text, Space, Text, Int>,
  scope: Str,
  name: Str,
  namespace: Space = :values,
) -> Text {
  describe(graph.resolve(Reference<Text, Space, Text> { scope, namespace, name }))
}

pub fn describe(answer: Answer<Text, Text, Int>) -> Text {
  match answer {
    :defined(definition) => describe_definition(definition)
    :ambiguous(rivals) => "ambiguous: " + rivals.map(describe_definition).join("; ")
    :unbound(clues) => "unbound" + clues.map(describe_clue).join("")
  }
}

fn describe_definition(definition: Definition<Text, Text, Int>) -> Text {
  var text = "{definition.declaration} in {definition.scope}"
  for step in definition.route {
    text.add(match step {
      :parent(scope) => ", parent {scope}"
      :import_all(scope) => ", all of {scope}"
      :import_name(scope, name) => ", {name} of {scope}"
    })
  }

  text
}

fn describe_clue(clue: Clue<Text, Text>) -> Text {
  match clue {
    :not_exported(scope, name) => ", {scope}.{name} is private"
    :broken_import(scope, name, source, source_name) =>
      ", {scope}.{name} needs {source}.{source_name}"
  }
}
