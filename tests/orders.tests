// The orders that a user gives.

import random
import scopegraph {
  Answer, BuildError, Builder, Clue, Definition, Orders, Reference, Step, Visibility,
}
import ./calls { Call, build, shuffled_with_repeats }
import ./helpers { Space, ignoring_case, meaning, word_orders }
import ./worlds {
  Decl, NameNumber, Pick, ScopeNumber, decl_count, every_reference, name_count, names, picked_calls,
  scope_count, scopes, tangled_calls,
}

fn at_most(a: Text, b: Text) -> Bool { a <= b }

fn builder_with_names(take name: fn(Text, Text) -> Bool) -> Builder<Text, Space, Text, Int> {
  Builder.new(Orders { ..word_orders(), name })
}

test "the user's order says which names are the same" {
  var builder = builder_with_names(ignoring_case)
  builder.declare("file", :values, "Total", 1, :private)
  expect meaning(builder.build(), "file", "TOTAL") == "1 in file"
}

test "an order that isn't strict is refused" {
  var builder = builder_with_names(at_most)
  builder.declare("file", :values, "x", 1, :private)
  expect builder.build() fails :order_not_strict
}

test "a route spells a name as its import did, whatever other spellings came first" {
  var builder = builder_with_names(ignoring_case)
  builder.declare("other", :values, "TOTAL", 2, :private)
  builder.declare("lib", :values, "total", 1, :exported)
  builder.import_name("file", :values, "sum", "lib", "Total", :private)
  expect meaning(builder.build(), "file", "SUM") == "1 in lib, Total of lib"
}

test "an import that's given both ways is spelled as the exported call was" {
  var builder = builder_with_names(ignoring_case)
  builder.declare("lib", :values, "total", 1, :exported)
  for shown in each([Visibility.private, :exported], [Visibility.exported, :private]) {
    (name, source_name) = if shown is :private { ("sum", "Total") } else { ("SUM", "TOTAL") }
    builder.import_name("main", :values, name, "lib", source_name, shown)
  }

  expect meaning(builder.build(), "main", "sum") == "1 in lib, TOTAL of lib"
}

// Any consistent order sorts values by some key, so a graph has to act as the graph of those keys
// does under `ascending`, which model.tests compares with the rules. This has each value's key. Two
// values that share one count as the same.
data Keys {
  scopes: [ScopeNumber; scope_count],
  spaces: [Space; 2],
  names: [NameNumber; name_count],
  decls: [Decl; decl_count],
}

const reversed = Keys {
  scopes: [4, 3, 2, 1, 0],
  spaces: [:values, :types],
  names: [1, 0],
  decls: [3, 2, 1, 0],
}

fn drawn_keys(seed: Int) -> Keys {
  var rng = random.new(u64(seed) + 1_000_000), keys = reversed
  for edit key in keys.scopes { key = rng.below(scope_count) }
  for edit key in keys.spaces { key = Space.all[rng.below(2)] }
  for edit key in keys.names { key = rng.below(name_count) }
  for edit key in keys.decls { key = rng.below(decl_count) }
  keys
}

fn position(word: Text, words: [Text]) -> Int { words.find(word) else panic("it isn't drawn") }

fn Keys.scope(self, scope: Text) -> Text { worlds.scopes[@scopes[position(scope, worlds.scopes)]] }

fn Keys.space(self, space: Space) -> Space { @spaces[Int(space)] }

// A name that only references use is its own key.
fn Keys.name(self, name: Text) -> Text {
  worlds.names[@names.get(position(name, worlds.names)) else return name]
}

fn by_scope_key(a: Text, b: Text, keys: Keys) -> Bool { keys.scope(a) < keys.scope(b) }
fn by_space_key(a: Space, b: Space, keys: Keys) -> Bool { keys.space(a).name < keys.space(b).name }
fn by_name_key(a: Text, b: Text, keys: Keys) -> Bool { keys.name(a) < keys.name(b) }
fn by_decl_key(a: Int, b: Int, keys: Keys) -> Bool { keys.decls[a] < keys.decls[b] }

fn Keys.orders(self) -> Orders<Text, Space, Text, Int> {
  Orders {
    scope: by_scope_key(_, _, self),
    namespace: by_space_key(_, _, self),
    name: by_name_key(_, _, self),
    declaration: by_decl_key(_, _, self),
  }
}

fn Keys.of_call(self, call: Call) -> Call {
  match call {
    :nest(inner, outer) => :nest(@scope(inner), @scope(outer))
    :declare(scope, space, name, decl, shown) => {
      :declare(@scope(scope), @space(space), @name(name), @decls[decl], shown)
    }
    :import_all(scope, source, shown) => :import_all(@scope(scope), @scope(source), shown)
    :import_name(scope, space, name, from, other, shown) => {
      :import_name(@scope(scope), @space(space), @name(name), @scope(from), @name(other), shown)
    }
    else => panic("these graphs have no paths")
  }
}

fn Keys.of_reference(self, at: Reference<Text, Space, Text>) -> Reference<Text, Space, Text> {
  Reference { scope: @scope(at.scope), namespace: @space(at.namespace), name: @name(at.name) }
}

fn Keys.of_step(self, step: Step<Text, Text>) -> Step<Text, Text> {
  match step {
    :parent(scope) => :parent(@scope(scope))
    :import_all(scope) => :import_all(@scope(scope))
    :import_name(scope, name) => :import_name(@scope(scope), @name(name))
  }
}

fn Keys.of_definition(self, found: Definition<Text, Text, Int>) -> Definition<Text, Text, Int> {
  Definition {
    declaration: @decls[found.declaration],
    scope: @scope(found.scope),
    route: found.route.map(step => @of_step(step)),
  }
}

fn Keys.of_clue(self, clue: Clue<Text, Text>) -> Clue<Text, Text> {
  match clue {
    :not_exported(scope, name) => :not_exported(@scope(scope), @name(name))
    :broken_import(scope, name, source, other) => {
      :broken_import(@scope(scope), @name(name), @scope(source), @name(other))
    }
    :no_source(scope, name, path, other) => {
      :no_source(@scope(scope), @name(name), path.map(part => @name(part)), @name(other))
    }
  }
}

fn Keys.of_answer(self, answer: Answer<Text, Text, Int>) -> Answer<Text, Text, Int> {
  match answer {
    :defined(found) => :defined(@of_definition(found))
    :ambiguous(rivals) => :ambiguous(rivals.map(found => @of_definition(found)))
    :unbound(clues) => :unbound(clues.map(clue => @of_clue(clue)))
  }
}

fn Keys.of_error(self, error: BuildError<Text>) -> BuildError<Text> {
  match error {
    :two_parents(scope) => :two_parents(@scope(scope))
    :nested_in_itself(scope) => :nested_in_itself(@scope(scope))
    :owns_two_scopes(first, second) => :owns_two_scopes(@scope(first), @scope(second))
    :order_not_strict => :order_not_strict
  }
}

// Only the graph under the user's orders is shuffled, so the order of building can't show either.
fn check_against_keys(calls: [Call], keys: Keys, seed: u64) {
  keyed_calls = calls.map(call => keys.of_call(call))
  graph = build(shuffled_with_repeats(calls, seed), keys.orders()) catch e {
    expected = keys.of_error(e)
    _ = build(keyed_calls) catch plain_error {
      expect plain_error == expected
      return
    }

    panic("only the graph under the user's orders was refused")
  }

  plain = build(keyed_calls)
  for at in every_reference() {
    key = keys.of_reference(at)
    expect keys.of_answer(graph.resolve(at)) == plain.resolve(key)
    expect keys.of_answer(graph.resolve_export(at)) == plain.resolve_export(key)
  }
}

test "any orders, built in any order, act as their keys do" (
  picks: List<Pick>,
  keys: Keys,
  seed: u64,
) {
  check_against_keys(picked_calls(picks), keys, seed)
}

test "a tangle under reversed orders acts as its keys do" {
  seed = each(0..300)
  check_against_keys(tangled_calls(seed), reversed, u64(seed))
}

test "a tangle under orders that merge values acts as its keys do" {
  seed = each(0..1000)
  check_against_keys(tangled_calls(seed), drawn_keys(seed), u64(seed))
}

fn spells_step(call: Call, step: Step<Text, Text>) -> Bool {
  match step {
    :parent(scope) => call is :nest(_, outer) and outer == scope
    :import_all(scope) => call is :import_all(_, source, _) and source == scope
    :import_name(scope, name) => {
      call is :import_name(_, _, _, source, other, _) and source == scope and other == name
    }
  }
}

test "a definition is spelled as its own calls were, and not as others that count as the same" {
  seed = each(0..300)
  calls = tangled_calls(seed)
  graph = build(calls, drawn_keys(seed).orders()) catch _ { return }
  for answer in graph.resolve_all(every_reference()) {
    :defined(found) = answer else continue
    expect found.route.all(step => calls.any(call => spells_step(call, step)))
    expect calls.any(call => {
      call is :declare(scope, _, _, decl, _) and scope == found.scope and decl == found.declaration
    })
  }
}

// Whether each value comes before each other one, which needn't be an order at all.
type Verdicts = [[Bool; scope_count]; scope_count]

fn by_verdict(a: Int, b: Int, verdicts: Verdicts) -> Bool { a != b and verdicts[a][b] }

fn by_space_verdict(a: Space, b: Space, verdicts: Verdicts) -> Bool {
  by_verdict(Int(a), Int(b), verdicts)
}

fn by_word_verdict(a: Text, b: Text, words: [Text], verdicts: Verdicts) -> Bool {
  by_verdict(position(a, words), position(b, words), verdicts)
}

test "orders that contradict themselves never cause a crash" (
  picks: List<Pick>,
  verdicts: [Verdicts; 4],
) {
  orders = Orders<Text, Space, Text, Int> {
    scope: by_word_verdict(_, _, scopes, verdicts[0]),
    namespace: by_space_verdict(_, _, verdicts[1]),
    name: by_word_verdict(_, _, names, verdicts[2]),
    declaration: by_verdict(_, _, verdicts[3]),
  }

  graph = build(picked_calls(picks), orders) catch _ { return }
  for at in every_reference() {
    for answer in [graph.resolve(at), graph.resolve_export(at)] {
      if answer is :ambiguous(rivals) { expect rivals.size >= 2 }
    }
  }
}

fn differs(a: Text, b: Text) -> Bool { a != b }

test "an order that puts each of two values before the other is refused" {
  orders = Orders<Text, Space, Text, Int> { ..reversed.orders(), scope: differs }
  expect build([:nest("a", "b")], orders) fails :order_not_strict
}
