// Compares paths with the rules as README.md words them. The model builds a graph without paths for
// each question that it asks, and model.tests checks what those graphs answer.

import scopegraph {
  Answer, Clue, Definition, Fault, Part, PathAnswer, Reason, Reference, Step, Stop,
}
import ./calls { Call, Finished, build, call_of, is_within, parents }
import ./helpers { Space }
import ./worlds { drawn_calls, drawn_paths, every_reference, scopes }

type Said = Answer<Text, Text, Int>
type Found = Definition<Text, Text, Int>

// `imports` has each import by path once, and `sources` the scopes found so far for each.
type Model { direct: List<Call>, imports: List<Call>, sources: List<Set<Text>> }

// Naming the importing scope is the same as naming no start.
fn without_own_start(call: Call) -> Call {
  if call.start() == call.scope() { call.starting_in(none) } else { call }
}

// Each import that can be faulty, once and in order. What's said both ways is exported.
fn different_imports(calls: [Call]) -> List<Call> {
  all = calls.filter(call => call.may_be_faulty()).map(without_own_start)
  var different = List<Call>()
  for one in all {
    different.push_unique(if all.has(one.as_exported()) { one.as_exported() } else { one })
  }

  different.sorted_by(one => (one.scope(), listing_key(one), one.start()))
}

// The order that NOTES.md gives the list within a scope.
fn listing_key(call: Call) -> (Int, Text) {
  match call {
    :import_name(_, space, name, source, other, _) => (0, "{space} {name} {source} {other}")
    :import_all_by_path(_, path, _, _) => (1, spelled(path))
    :import_name_by_path(_, space, name, path, other, _, _) =>
      (2, "{space} {name} {other} {spelled(path)}")
    else => panic("no other call is listed")
  }
}

fn spelled(path: [Part<Space, Text>]) -> Text {
  path.map(part => "{part.namespace} {part.name}").join(" ")
}

fn Model.new(calls: [Call]) -> Model {
  direct = calls.filter(call => call.path() is none)
  imports = different_imports(calls).filter(call => call.path() is not none)
  var model = Model { direct, imports, sources: List.filled(imports.size, Set<Text>()) }
  loop {
    sources = List.filled_by(imports.size, number => model.ends(number))
    if sources == model.sources { return model }
    model.sources = sources
  }
}

// An import by name that has no source yet imports from an empty scope, which is named by its
// number.
fn Model.plain_calls(self, aside: Int?) -> List<Call> {
  var calls = @direct
  for number, given in @imports {
    if aside == number { continue }
    sources = @sources[number].keys()
    if given is :import_all_by_path(at, _, shown, _) {
      for source in sources { calls.push(:import_all(at, source, shown)) }
    } else if given is :import_name_by_path(at, space, name, _, other, shown, _) {
      if sources.is_empty() {
        calls.push(:import_name(at, space, name, "~{number.zero_pad(3)}", other, shown))
      }

      for source in sources {
        calls.push(:import_name(at, space, name, source, other, shown))
      }
    }
  }

  calls
}

fn Model.reword(self, clue: Clue<Text, Text>) -> Clue<Text, Text> {
  :broken_import(scope, name, source, other) = clue else return clue
  number = source.strip_prefix("~")?.to_int() else return clue
  path = @imports[number].path() else panic("only imports by path are numbered")
  :no_source(scope, name, path.map(part => part.name), other)
}

fn definitions(answer: Said) -> List<Found> {
  match answer {
    :defined(found) => [found]
    :ambiguous(rivals) => rivals
    :unbound(_) => []
  }
}

// What each scope around the start offers the importer by itself, out to the first that binds the
// name.
fn offered_at_any_depth(
  calls: [Call],
  start: Reference<Text, Space, Text>,
  importer: Str,
) -> List<Found> {
  unnested = build(calls.filter(call => call is not :nest(_, _)))
  var offered = List<Found>(), at = start, way_out = List<Step<Text, Text>>()
  loop {
    is_open = is_within(calls, importer, at.scope)
    for found in definitions(
      if is_open { unnested.resolve(at) } else { unnested.resolve_export(at) }
    ) {
      if offered.any(inner => inner.declaration == found.declaration) { continue }
      offered.push(Definition { ..found, route: way_out + found.route })
    }

    [outer] = parents(calls, at.scope) else break
    if calls.any(call => call.binds(at)) { break }
    at.scope = outer
    way_out.push(:parent(outer))
  }

  offered.sorted_by(found => found.declaration)
}

// Where a reference has to be made, in a graph `with_stand_ins`, to have the importer's limit.
fn stand_in(calls: [Call], scope: Str, importer: Str) -> Text {
  if is_within(calls, importer, scope) { scope } else { "outside {scope}" }
}

// Each scope on the way out that the importer isn't inside gets a stand-in, which has that scope's
// exports, and goes on out unless that scope binds the name.
fn with_stand_ins(calls: [Call], start: Reference<Text, Space, Text>, importer: Str) -> Finished {
  var more = copy calls, at = start
  while not is_within(calls, importer, at.scope) {
    more.push(:import_all(stand_in(calls, at.scope, importer), at.scope, :private))
    [outer] = parents(calls, at.scope) else break
    if calls.any(call => call.binds(at)) { break }
    more.push(:nest(stand_in(calls, at.scope, importer), stand_in(calls, outer, importer)))
    at.scope = outer
  }

  build(more)
}

fn Model.look_up(self, at: Reference<Text, Space, Text>, is_first: Bool, aside: Int?) -> Said {
  calls = @plain_calls(aside)
  answer = if not is_first {
    build(calls).resolve_export(at)
  } else if aside is some(number) {
    importer = @imports[number].scope()
    offered = offered_at_any_depth(calls, at, importer)
    if offered is [only] { return :defined(only) }
    if offered.size > 1 { return :ambiguous(offered) }
    with_stand_ins(calls, at, importer)
      .resolve(Reference { ..at, scope: stand_in(calls, at.scope, importer) })
  } else {
    build(calls).resolve(at)
  }

  :unbound(clues) = answer else return answer
  :unbound(clues.map(clue => @reword(clue)))
}

fn Model.body(self, declaration: Int) -> Text? {
  for call in @direct {
    if call is :own(owner, scope) and owner == declaration { return scope }
  }

  none
}

fn part_in(scope: Text, part: Part<Space, Text>) -> Reference<Text, Space, Text> {
  Reference { scope, namespace: part.namespace, name: part.name }
}

fn Model.ends(self, number: Int) -> Set<Text> {
  var ends = Set.of([@imports[number].start()])
  for i, part in @imports[number].path() else panic("it's an import by path") {
    rivals =
      ends.keys().flat_map(scope => definitions(@look_up(part_in(scope, part), i == 0, number)))
    ends = Set.of(rivals.filter_map(rival => @body(rival.declaration)))
  }

  ends
}

fn Model.follow(
  self,
  start: Text,
  path: [Part<Space, Text>],
  aside: Int?,
) -> PathAnswer<Text, Text, Int> {
  var so_far = List<Found>(), scope = start
  for i, part in path {
    var reason: Reason<Text, Text, Int>? = none
    match @look_up(part_in(scope, part), i == 0, aside) {
      :ambiguous(rivals) => reason = :ambiguous(rivals)
      :unbound(clues) => reason = :unbound(clues)
      :defined(found) => {
        so_far.push(found)
        if @body(found.declaration) is some(body) {
          scope = body
        } else if i + 1 < path.size or aside is not none {
          reason = :owns_no_scope(found.declaration)
        }
      }
    }

    if reason is some(why) {
      return :stopped(Stop { definitions: so_far, part: i + 1, reason: why })
    }
  }

  :defined(so_far)
}

fn Model.fault(self, one: Call) -> Fault<Text, Text, Int>? {
  if one.path() is some(path) and @follow(one.start(), path, @imports.find(one)) is :stopped(stop) {
    return :bad_path(stop)
  }

  at: Reference<Text, Space, Text> = match one {
    :import_name(_, namespace, _, scope, name, _) => Reference { scope, namespace, name }
    :import_name_by_path(_, namespace, _, _, name, _, _) => {
      sources = @sources[@imports.find(one) else panic("it's an import by path")].keys()
      expect sources.size == 1
      Reference { scope: sources[0], namespace, name }
    }
    else => return none
  }

  :unbound(clues) = @look_up(at, false, none) else return none
  :no_such_export(at.scope, at.name, clues)
}

test "references and their paths agree with the model" {
  seed = each(0..400)
  calls = drawn_calls(seed, has_starts: each(false, true))
  (graph, model) = (build(calls), Model.new(calls))
  for at in every_reference() {
    expect graph.resolve(at) == model.look_up(at, true, none)
    expect graph.resolve_export(at) == model.look_up(at, false, none)
  }

  for path in drawn_paths(seed) {
    for scope in scopes {
      expect graph.resolve_path(scope, path) == model.follow(scope, path, none)
    }
  }
}

test "the faulty imports agree with the model" {
  calls = drawn_calls(each(0..1000), has_starts: each(false, true))
  model = Model.new(calls)
  expect build(calls).faulty_imports().map(faulty => (call_of(faulty), faulty.fault))
    == different_imports(calls).filter_map(one => (one, try model.fault(one)))
}

test "an import that isn't faulty imports from just where its path leads as a reference" {
  calls = drawn_calls(each(0..1000), has_starts: each(false, true))
  (listed, model) = (build(calls).faulty_imports().map(call_of), Model.new(calls))
  for number, given in model.imports {
    if listed.has(given) { continue }
    path = given.path() else panic("it's an import by path")

    // Deleting a wildcard uncovers no name for other paths, so for one of those it can be done too.
    var others = [model.plain_calls(number)].list()
    if given is :import_all_by_path(_, _, _, _) {
      others.push(
        calls.filter(call => without_own_start(call).as_exported() != given.as_exported())
      )
    }

    for without in others {
      graph = with_stand_ins(without, part_in(given.start(), path[0]), given.scope())
      answer = graph.resolve_path(stand_in(calls, given.start(), given.scope()), path)
      :defined(found) = answer else panic("it stopped")
      expect model.sources[number].keys()
        == [model.body(found[path.size - 1].declaration) else panic("it owns no scope")]
    }
  }
}
