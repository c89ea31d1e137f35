// Follows a path such as `shapes.round.Circle`, one part at a time.

part of scopegraph

pub data Part<Space, Name> { namespace: Space, name: Name }

pub type NamePath<Space, Name> = List<Part<Space, Name>> where it.size > 0

pub type PathAnswer<Scope, Name, Decl> =
  // One for each part. A later part's route starts in the scope that the part before owns.
  | defined(List<Definition<Scope, Name, Decl>>)
  | stopped(Stop<Scope, Name, Decl>)

// Where a path stopped short. `part` counts from 1. `definitions` has those of the parts before it,
// and its own too if it only owns no scope.
pub data Stop<Scope, Name, Decl> {
  definitions: List<Definition<Scope, Name, Decl>>,
  part: Size,
  reason: Reason<Scope, Name, Decl>,
}

pub type Reason<Scope, Name, Decl> =
  | ambiguous(List<Definition<Scope, Name, Decl>>)
  | unbound(List<Clue<Scope, Name>>)
  | owns_no_scope(Decl)

Stop<Scope: Shown, Name: Shown, Decl: Shown> is Shown {
  fn text(self) -> Text {
    match @reason {
      :ambiguous(rivals) => {
        listed = rivals.map(rival => "{rival.declaration} in {rival.scope}").join(" and ")
        "part {@part} is ambiguous between {listed}"
      }
      :unbound(clues) => "part {@part} is unbound{clues_text(clues)}"
      :owns_no_scope(declaration) => "part {@part} is {declaration}, which owns no scope"
    }
  }
}

fn dotted<Name: Shown>(names: [Name]) -> Text { names.map(name => "{name}").join(".") }

fn clues_text<Scope: Shown, Name: Shown>(clues: [Clue<Scope, Name>]) -> Text {
  clues.map(clue => " ({clue})").join("")
}

// Says what each part of a path means in a scope. The first is resolved as a reference is, and each
// later one among the exports of the scope that the part before owns.
pub fn Graph.resolve_path(
  self,
  scope: Scope,
  path: NamePath<Space, Name>,
) -> PathAnswer<Scope, Name, Decl> {
  claim terminates
  claim never panics
  claim @is_right_path(@numbering.scopes.number(scope), @numbering.of_path(path), none, result)

  @follow(scope, path, importer: none)
}

// `importer` is the import whose path this is, or none for a reference.
fn Graph.follow(
  self,
  scope: Scope,
  path: NamePath<Space, Name>,
  importer: Importer?,
) -> PathAnswer<Scope, Name, Decl> {
  spec start = @numbering.scopes.number(scope)
  spec parts = @numbering.of_path(path)

  claim @is_right_path(start, parts, importer, result)

  var definitions = List<Definition<Scope, Name, Decl>>(), within = scope
  for done, part in path {
    invariant definitions.size == done

    // The parts so far are defined, and `within` is where the next one is looked for.
    invariant defines_parts(
      @index.facts,
      importer,
      start,
      parts,
      @numbering.of_definitions(definitions),
    )
    invariant done == path.size
      or is_scope_of_part(
        @index.facts,
        start,
        @numbering.of_definitions(definitions),
        done,
        @numbering.scopes.number(within),
      )

    reference = Reference { scope: within, namespace: part.namespace, name: part.name }

    // Naming the lookup makes the proof quick.
    prove Lookup { place: @numbering.of_place(reference), is_lexical: done == 0 }
      == part_lookup(@numbering.scopes.number(within), parts[done], done == 0)
    reason: Reason<Scope, Name, Decl> = match take @answer(reference, done == 0, importer) {
      :ambiguous(rivals) => :ambiguous(rivals)
      :unbound(clues) => :unbound(clues)
      :defined(found) => {
        spec before = @numbering.of_definitions(definitions)
        spec next = @numbering.of_definition(found)
        definitions.push(found)

        // Without these, the proof takes a long search.
        prove @numbering.of_definitions(definitions) == before + [next]
        proof part_is_defined(
          @index.facts,
          importer,
          start,
          parts,
          before,
          @numbering.scopes.number(within),
          next,
        )

        if done + 1 == path.size { continue }
        if @body_of(found.declaration) is some(body) {
          within = body
          continue
        }

        :owns_no_scope(found.declaration)
      }
    }

    return :stopped(Stop { definitions, part: done + 1, reason })
  }

  :defined(definitions)
}

// Returns the scope that a declaration owns.
fn Graph.body_of(self, declaration: Decl) -> Scope? {
  spec number = @numbering.declarations.number(declaration)

  claim match result {
    some(scope) => @index.facts.has(:owning(number, @numbering.scopes.number(scope)))
    none => every scope: Size { not @index.facts.has(:owning(number, scope)) }
  }

  @scope_of(try @index.bodies.get(try @numbering.declarations.find(declaration)))
}

fn Graph.scope_of(self, body: Body) -> Scope {
  proved require @index.facts.get(body.fact) is some(:owning(_, owned)) and owned == body.scope
  claim @numbering.scopes.number(result) == body.scope

  :owning(_, scope) = @facts[body.fact] else panic("a body comes from a call of `own`")
  scope
}

// Returns the source that a fact of the index stands for, or none if a call gave that fact.
fn Graph.source_of(self, fact: Size) -> Source? {
  if fact < @first_source_fact { none } else { @sources[fact - @first_source_fact] }
}

// Returns a call that gave the import numbered `by`.
fn Graph.path_call(self, by: Size) -> read PathCall<Scope, Space, Name> {
  @path_calls[@imports[by].call]
}

// The same call's binding, for an import by name.
fn Graph.path_binding(self, by: Size) -> read Binding<Space, Name> {
  @path_call(by).binding else panic("a wildcard binds no name, so no clue is about one")
}

// An import by path shows as an import of the scope that it found.
fn Graph.path_step(self, source: Source) -> Step<Scope, Name> {
  proved require @sources.has(source)
  claim fact_of(@imports, source) is some(fact) and @numbering.of_step(result) == step_of([fact], 0)

  scope = @scope_of(source.body)
  binding = @path_call(source.by).binding else return :import_all(scope)
  :import_name(scope, binding.source_name)
}

fn Graph.broken_source_clue(self, source: Source) -> Clue<Scope, Name> {
  proved require @sources.has(source)

  call = @path_call(source.by)
  binding = @path_binding(source.by)
  :broken_import(call.scope, binding.name, @scope_of(source.body), binding.source_name)
}

fn Graph.no_source_clue(self, by: Size) -> Clue<Scope, Name> {
  call = @path_call(by)
  binding = @path_binding(by)
  :no_source(call.scope, binding.name, call.path.map(part => part.name), binding.source_name)
}
