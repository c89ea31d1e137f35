// The orders that a user gives.

import random
import scopegraph { Answer, BuildError, Builder, Clue, Definition, Orders, Reference, Step }
import ./helpers { Space, ignoring_case, meaning, word_orders }
import ./worlds { Call, build, build_with, every_reference, shuffled_with_repeats, tangled_calls }

fn at_most(a: Text, b: Text) -> Bool { a <= b }

fn builder_with_names(take name: fn(Text, Text) -> Bool) -> Builder<Text, Space, Text, Int> {
  Builder.new(Orders { ..word_orders(), name })
}

test "the user's order says which names are the same" {
  var builder = builder_with_names(ignoring_case)
  builder.declare("file", :values, "Total", 1, :private)
  expect meaning(builder.build(), "file", "TOTAL") == "1 in file"
}

test "an order that isn't strict is refused" {
  var builder = builder_with_names(at_most)
  builder.declare("file", :values, "x", 1, :private)
  expect builder.build() fails :order_not_strict
}

test "a route spells a name as its import did, whatever other spellings came first" {
  var builder = builder_with_names(ignoring_case)
  builder.declare("other", :values, "TOTAL", 2, :private)
  builder.declare("lib", :values, "total", 1, :exported)
  builder.import_name("file", :values, "sum", "lib", "Total", :private)
  expect meaning(builder.build(), "file", "SUM") == "1 in lib, Total of lib"
}

// Any consistent order sorts values by some key, so a graph has to act as the graph of those keys
// does under `ascending`, which model.tests compares with the rules. This has each value's key. Two
// values that share one count as the same.
data Keys {
  scopes: [worlds.Scope; worlds.scope_count],
  spaces: [worlds.Space; worlds.space_count],
  names: [worlds.Name; worlds.name_count],
  decls: [worlds.Decl; worlds.decl_count],
}

const reversed = Keys {
  scopes: [4, 3, 2, 1, 0],
  spaces: [1, 0],
  names: [1, 0],
  decls: [3, 2, 1, 0],
}

fn drawn_keys(seed: Int) -> Keys {
  var rng = random.new(u64(seed) + 1_000_000), keys = reversed
  for edit key in keys.scopes { key = rng.below(worlds.scope_count) }
  for edit key in keys.spaces { key = rng.below(worlds.space_count) }
  for edit key in keys.names { key = rng.below(worlds.name_count) }
  for edit key in keys.decls { key = rng.below(worlds.decl_count) }
  keys
}

fn by_key(a: Int, b: Int, keys: [Int]) -> Bool { keys[a] < keys[b] }

fn Keys.orders(self) -> Orders<Int, Int, Int, Int> {
  Orders {
    scope: by_key(_, _, @scopes.map(key => Int(key))),
    namespace: by_key(_, _, @spaces.map(key => Int(key))),
    name: by_key(_, _, @names.map(key => Int(key))),
    declaration: by_key(_, _, @decls.map(key => Int(key))),
  }
}

fn Keys.of_call(self, call: Call) -> Call {
  match call {
    :nest(inner, outer) => :nest(@scopes[inner], @scopes[outer])
    :declare(scope, space, name, decl, shown) => {
      :declare(@scopes[scope], @spaces[space], @names[name], @decls[decl], shown)
    }
    :import_all(scope, source, shown) => :import_all(@scopes[scope], @scopes[source], shown)
    :import_name(scope, space, name, from, other, shown) => {
      :import_name(
        @scopes[scope],
        @spaces[space],
        @names[name],
        @scopes[from],
        @names[other],
        shown,
      )
    }
  }
}

fn Keys.of_reference(self, at: Reference<Int, Int, Int>) -> Reference<Int, Int, Int> {
  Reference { scope: @scopes[at.scope], namespace: @spaces[at.namespace], name: @names[at.name] }
}

fn Keys.of_step(self, step: Step<Int, Int>) -> Step<Int, Int> {
  match step {
    :parent(scope) => :parent(@scopes[scope])
    :import_all(scope) => :import_all(@scopes[scope])
    :import_name(scope, name) => :import_name(@scopes[scope], @names[name])
  }
}

fn Keys.of_definition(self, found: Definition<Int, Int, Int>) -> Definition<Int, Int, Int> {
  Definition {
    declaration: @decls[found.declaration],
    scope: @scopes[found.scope],
    route: found.route.map(step => @of_step(step)),
  }
}

fn Keys.of_clue(self, clue: Clue<Int, Int>) -> Clue<Int, Int> {
  match clue {
    :not_exported(scope, name) => :not_exported(@scopes[scope], @names[name])
    :broken_import(scope, name, source, other) => {
      :broken_import(@scopes[scope], @names[name], @scopes[source], @names[other])
    }
    :no_source(scope, name, path, other) => {
      :no_source(@scopes[scope], @names[name], path.map(part => Int(@names[part])), @names[other])
    }
  }
}

fn Keys.of_answer(self, answer: Answer<Int, Int, Int>) -> Answer<Int, Int, Int> {
  match answer {
    :defined(found) => :defined(@of_definition(found))
    :ambiguous(rivals) => :ambiguous(rivals.map(found => @of_definition(found)))
    :unbound(clues) => :unbound(clues.map(clue => @of_clue(clue)))
  }
}

fn Keys.of_error(self, error: BuildError<Int>) -> BuildError<Int> {
  match error {
    :two_parents(scope) => :two_parents(@scopes[scope])
    :nested_in_itself(scope) => :nested_in_itself(@scopes[scope])
    :owns_two_scopes(first, second) => :owns_two_scopes(@scopes[first], @scopes[second])
    :order_not_strict => :order_not_strict
  }
}

// Only the graph under the user's orders is shuffled, so the order of building can't show either.
fn check_against_keys(calls: [Call], keys: Keys, seed: u64) {
  keyed_calls = calls.map(call => keys.of_call(call))
  graph = build_with(shuffled_with_repeats(calls, seed), keys.orders()) catch e {
    expected = keys.of_error(e)
    _ = build(keyed_calls) catch plain_error {
      expect plain_error == expected
      return
    }

    panic("only the graph under the user's orders was refused")
  }

  plain = build(keyed_calls)
  for at in every_reference() {
    key = keys.of_reference(at)
    expect keys.of_answer(graph.resolve(at)) == plain.resolve(key)
    expect keys.of_answer(graph.resolve_export(at)) == plain.resolve_export(key)
  }
}

test "any orders, built in any order, act as their keys do" (
  calls: List<Call>,
  keys: Keys,
  seed: u64,
) {
  check_against_keys(calls, keys, seed)
}

test "a tangle under reversed orders acts as its keys do" {
  seed = each(0..300)
  check_against_keys(tangled_calls(seed), reversed, u64(seed))
}

test "a tangle under orders that merge values acts as its keys do" {
  seed = each(0..1000)
  check_against_keys(tangled_calls(seed), drawn_keys(seed), u64(seed))
}

fn spells_step(call: Call, step: Step<Int, Int>) -> Bool {
  match step {
    :parent(scope) => call is :nest(_, outer) and outer == scope
    :import_all(scope) => call is :import_all(_, source, _) and source == scope
    :import_name(scope, name) => {
      call is :import_name(_, _, _, source, other, _) and source == scope and other == name
    }
  }
}

test "a definition is spelled as its own calls were, and not as others that count as the same" {
  seed = each(0..300)
  calls = tangled_calls(seed)
  graph = build_with(calls, drawn_keys(seed).orders()) catch _ { return }
  for answer in graph.resolve_all(every_reference()) {
    :defined(found) = answer else continue
    expect found.route.all(step => calls.any(call => spells_step(call, step)))
    expect calls.any(call => {
      call is :declare(scope, _, _, decl, _) and scope == found.scope and decl == found.declaration
    })
  }
}

// Whether each value comes before each other one, which needn't be an order at all.
type Verdicts = [[Bool; worlds.scope_count]; worlds.scope_count]

fn by_verdict(a: Int, b: Int, verdicts: Verdicts) -> Bool { a != b and verdicts[a][b] }

test "orders that contradict themselves never cause a crash" (
  calls: List<Call>,
  verdicts: [Verdicts; 4],
) {
  orders = Orders<Int, Int, Int, Int> {
    scope: by_verdict(_, _, verdicts[0]),
    namespace: by_verdict(_, _, verdicts[1]),
    name: by_verdict(_, _, verdicts[2]),
    declaration: by_verdict(_, _, verdicts[3]),
  }

  graph = build_with(calls, orders) catch _ { return }
  for at in every_reference() {
    for answer in [graph.resolve(at), graph.resolve_export(at)] {
      if answer is :ambiguous(rivals) { expect rivals.size >= 2 }
    }
  }
}

fn differs(a: Int, b: Int) -> Bool { a != b }

test "an order that puts each of two values before the other is refused" {
  orders = Orders<Int, Int, Int, Int> { ..reversed.orders(), scope: differs }
  expect build_with([:nest(0, 1)], orders) fails :order_not_strict
}
