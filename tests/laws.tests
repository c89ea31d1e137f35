// What a user relies on, worded without the shadowing rules, so that a mistake in those rules
// doesn't get past both the code and the model.

import scopegraph { Answer, BuildError, Definition, Reference }
import ./calls { Call, build, is_within, parents, shuffled_with_repeats }
import ./helpers { Space }
import ./worlds { Pick, ScopeNumber, every_reference, picked_calls, scopes, tangled_calls }

type Outcome = built(List<Answer<Text, Text, Int>>) | refused(BuildError<Text>)

fn outcome(calls: [Call]) -> Outcome {
  graph = build(calls) catch e { return :refused(e) }
  :built(every_reference().flat_map(at => [graph.resolve(at), graph.resolve_export(at)].list()))
}

test "order and repeats change no answer, and no refusal" (picks: List<Pick>, seed: u64) {
  calls = picked_calls(picks)
  expect outcome(shuffled_with_repeats(calls, seed)) == outcome(calls)
}

test "order and repeats change no route or clue in a tangle" {
  seed = each(0..500)
  calls = tangled_calls(seed)
  expect outcome(shuffled_with_repeats(calls, u64(seed))) == outcome(calls)
}

test "a graph is refused just when its nesting is wrong" (pairs: List<(ScopeNumber, ScopeNumber)>) {
  nestings: List<(Text, Text)> = pairs.map(((inner, outer)) => (scopes[inner], scopes[outer]))
  calls = nestings.map(((inner, outer)) => Call.nest(inner, outer))
  match outcome(calls) {
    :built(_) => for (inner, outer) in nestings {
      expect parents(calls, inner).size == 1 and not is_within(calls, outer, inner)
    }
    :refused(:two_parents(scope)) => expect parents(calls, scope).size > 1
    :refused(:nested_in_itself(scope)) => {
      expect parents(calls, scope).any(outer => is_within(calls, outer, scope))
      expect nestings.all(((inner, _)) => parents(calls, inner).size == 1)
    }
    :refused(:order_not_strict | :owns_two_scopes(_, _)) => expect false
  }
}

test "a namespace's answers are the same with the other one gone" {
  calls = tangled_calls(each(0..500))
  kept = each(Space.all)
  graph = build(calls)
  alone = build(calls.filter(call => match call {
    :declare(_, space, _, _, _) | :import_name(_, space, _, _, _, _) => space == kept
    else => true
  }))

  for at in every_reference() {
    if at.namespace == kept { expect graph.resolve(at) == alone.resolve(at) }
  }
}

// Walks a route as a user would check it, one call at a time.
fn check_route(
  calls: [Call],
  start: Reference<Text, Space, Text>,
  found: Definition<Text, Text, Int>,
) {
  var at = start, has_imported = false, stops = Set.of([start])
  for step in found.route {
    match step {
      :parent(scope) => {
        expect not has_imported and calls.has(:nest(at.scope, scope))
        at.scope = scope
      }
      :import_all(scope) => {
        expect calls.has(:import_all(at.scope, scope, :exported))
          or (not has_imported and calls.has(:import_all(at.scope, scope, :private)))
        at.scope = scope
      }
      :import_name(scope, name) => {
        expect calls.has(:import_name(at.scope, at.namespace, at.name, scope, name, :exported))
          or (not has_imported
            and calls.has(:import_name(at.scope, at.namespace, at.name, scope, name, :private)))
        at = Reference { ..at, scope, name }
      }
    }

    has_imported = step is not :parent(_)
    expect stops.add(at)
  }

  expect found.scope == at.scope
  expect calls.has(:declare(at.scope, at.namespace, at.name, found.declaration, :exported))
    or (not has_imported
      and calls.has(:declare(at.scope, at.namespace, at.name, found.declaration, :private)))
}

test "every route is real and has no cycle, and no import reaches what's private" {
  calls = tangled_calls(each(0..500))
  graph = build(calls)
  for at in every_reference() {
    match graph.resolve(at) {
      :defined(found) => check_route(calls, at, found)
      :ambiguous(rivals) => {
        expect Set.of(rivals.map(found => found.declaration)).size == rivals.size
        for found in rivals { check_route(calls, at, found) }
      }
      :unbound(_) => {}
    }
  }
}

fn declarations(answer: Answer<Text, Text, Int>) -> Set<Int> {
  match answer {
    :defined(found) => Set.of([found.declaration])
    :ambiguous(rivals) => Set.of(rivals.map(found => found.declaration))
    :unbound(_) => Set()
  }
}

test "what a scope exports under a name is something that the name means inside it" {
  graph = build(tangled_calls(each(0..500)))
  for at in every_reference() {
    expect declarations(graph.resolve(at)).has_all(declarations(graph.resolve_export(at)))
  }
}
