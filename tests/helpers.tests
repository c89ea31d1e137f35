import scopegraph {
  Answer, Builder, Clue, Definition, Graph, NamePath, Orders, Part, Reference, Stop, ascending,
}

pub type Space = types | values

pub fn space_before(a: Space, b: Space) -> Bool { a.name < b.name }

pub fn ignoring_case(a: Text, b: Text) -> Bool { a.lower_ascii() < b.lower_ascii() }

// Scopes and names are words, which `before` compares, and a declaration is a number.
pub fn word_orders(
  take before: fn(Text, Text) -> Bool = ascending,
) -> Orders<Text, Space, Text, Int> {
  Orders { scope: before, namespace: space_before, name: before, declaration: ascending }
}

pub fn new_builder() -> Builder<Text, Space, Text, Int> { Builder.new(word_orders()) }

// Puts an answer in a few words, such as "7 in file, parent file".
pub fn meaning(
  graph: Graph<Text, Space, Text, Int>,
  scope: Str,
  name: Str,
  namespace: Space = :values,
) -> Text {
  describe(graph.resolve(Reference<Text, Space, Text> { scope, namespace, name }))
}

// Reads a path such as "a.b", whose parts are all values.
pub fn path(text: Str) -> NamePath<Space, Text> {
  text.split('.').map(name => Part<Space, Text> { namespace: :values, name })
}

// Puts each part's definition in a few words, and then why the path stopped, if it did.
pub fn path_meaning(graph: Graph<Text, Space, Text, Int>, scope: Str, text: Str) -> List<Text> {
  match graph.resolve_path(scope, path(text)) {
    :defined(definitions) => definitions.map(describe_definition)
    :stopped(stop) => stop.definitions.map(describe_definition) + ["{stop}"]
  }
}

pub fn faults(graph: Graph<Text, Space, Text, Int>) -> List<Text> {
  graph.faulty_imports().map(faulty => "{faulty}")
}

// Declares an exported value that owns a scope.
pub fn declare_module(
  edit builder: Builder<Text, Space, Text, Int>,
  scope: Str,
  name: Str,
  declaration: Int,
  body: Str,
) {
  builder.declare(scope, :values, name, declaration, :exported)
  builder.own(declaration, body)
}

// `root` has the module `shapes`, which has the module `round`, and `main` is nested in `root`.
pub fn shapes() -> Builder<Text, Space, Text, Int> {
  var builder = new_builder()
  builder.nest("main", "root")
  declare_module(edit builder, "root", "shapes", 1, "S")
  declare_module(edit builder, "S", "round", 2, "R")
  builder.declare("S", :values, "area", 3, :exported)
  builder.declare("S", :values, "cache", 4, :private)
  builder.declare("R", :values, "Circle", 5, :exported)
  builder
}

pub fn describe(answer: Answer<Text, Text, Int>) -> Text {
  match answer {
    :defined(definition) => describe_definition(definition)
    :ambiguous(rivals) => "ambiguous: " + rivals.map(describe_definition).join("; ")
    :unbound(clues) => "unbound" + clues.map(describe_clue).join("")
  }
}

fn describe_definition(definition: Definition<Text, Text, Int>) -> Text {
  var text = "{definition.declaration} in {definition.scope}"
  for step in definition.route {
    text.add(match step {
      :parent(scope) => ", parent {scope}"
      :import_all(scope) => ", all of {scope}"
      :import_name(scope, name) => ", {name} of {scope}"
    })
  }

  text
}

fn describe_clue(clue: Clue<Text, Text>) -> Text {
  match clue {
    :not_exported(scope, name) => ", {scope}.{name} is private"
    :broken_import(scope, name, source, source_name) =>
      ", {scope}.{name} needs {source}.{source_name}"
    :no_source(scope, name, names, source_name) =>
      ", {scope}.{name} needs {source_name} from the path {names.join(".")}"
  }
}
