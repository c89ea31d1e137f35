// Small graphs with imports by path, for generated tests.

import random
import scopegraph {
  Builder, Graph, Import, NamePath, Orders, Part, Reference, Visibility, ascending,
}
import ./helpers { Space, space_before }

pub const scopes: List<Text> = ["a", "b", "c", "d", "e"]
pub const names: List<Text> = ["x", "y", "z"]

pub type Finished = Graph<Text, Space, Text, Int>
pub type Given = Import<Text, Space, Text>

pub type Call =
  | nest(Text, Text)
  | own(Int, Text)
  | declare(Text, Space, Text, Int, Visibility)
  | import_all(Text, Text, Visibility)
  | given(Given)
  | started(Given, start: Text)  // An import by path that names its start.

pub fn scope_of(given: Given) -> Text {
  match given {
    :import_name(at, _, _, _, _, _)
      | :import_all_by_path(at, _, _)
      | :import_name_by_path(at, _, _, _, _, _) => at
  }
}

pub fn parent_of(calls: [Call], scope: Str) -> Text? {
  some(:nest(_, outer)) =
    calls.first_where(call => call is :nest(inner, _) and inner == scope) else return none
  outer
}

// Whether `inner` is `outer`, or is nested in it at any depth.
pub fn is_within(calls: [Call], inner: Str, outer: Str) -> Bool {
  inner == outer or (parent_of(calls, inner) is some(parent) and is_within(calls, parent, outer))
}

pub fn build(calls: [Call], take before: fn(Text, Text) -> Bool = ascending) -> Finished {
  var builder = Builder<Text, Space, Text, Int>.new(Orders {
    scope: before,
    namespace: space_before,
    name: before,
    declaration: ascending,
  })

  for call in calls {
    match call {
      :nest(inner, outer) => builder.nest(inner, outer)
      :own(decl, scope) => builder.own(decl, scope)
      :declare(scope, space, name, decl, shown) => builder.declare(scope, space, name, decl, shown)
      :import_all(scope, source, shown) => builder.import_all(scope, source, shown)
      :given(:import_name(scope, space, name, source, other, shown)) => {
        builder.import_name(scope, space, name, source, other, shown)
      }
      :given(:import_all_by_path(scope, path, shown)) =>
        builder.import_all_by_path(scope, path, shown)
      :given(:import_name_by_path(scope, space, name, path, other, shown)) => {
        builder.import_name_by_path(scope, space, name, path, other, shown)
      }
      :started(:import_all_by_path(scope, path, shown), start) =>
        builder.import_all_by_path(scope, path, shown, start)
      :started(:import_name_by_path(scope, space, name, path, other, shown), start) => {
        builder.import_name_by_path(scope, space, name, path, other, shown, start)
      }
      :started(:import_name(_, _, _, _, _, _), _) => panic("only a path has a start")
    }
  }

  builder.build()
}

pub fn every_reference() -> List<Reference<Text, Space, Text>> {
  scopes.flat_map(scope => Space.all.flat_map(namespace => {
    names.map(name => Reference<Text, Space, Text> { scope, namespace, name })
  }))
}

// With `is_shouted`, the same graph has some of its words in capitals. With `has_starts`, most of
// its paths name a start, which may be a scope that has nothing, and some are given twice.
pub fn drawn_calls(seed: Int, has_starts: Bool, is_shouted: Bool = false) -> List<Call> {
  var dice = Dice { rng: random.new(u64(seed)), is_shouted }, calls = List<Call>()
  for inner in 1..scopes.size {
    if dice.rng.below(4) > 0 {
      calls.push(:nest(scopes[inner], scopes[dice.rng.below(inner)]))
    }
  }

  for decl in 0..5 { calls.push(:own(decl, dice.word(scopes))) }
  for _ in 0..8 + dice.rng.below(14) {
    (scope, space, name) = (dice.word(scopes), dice.space(), dice.word(names))
    shown: Visibility = if dice.rng.below(4) == 0 { :private } else { :exported }
    calls.push(match dice.rng.below(12) {
      0..=4 => :declare(scope, space, name, dice.rng.below(6), shown)
      5 => :import_all(scope, dice.word(scopes), shown)
      6 => :given(:import_name(scope, space, name, dice.word(scopes), dice.word(names), shown))
      7..=9 => :given(:import_all_by_path(scope, dice.path(), shown))
      else => :given(:import_name_by_path(scope, space, name, dice.path(), dice.word(names), shown))
    })
  }

  if has_starts { calls.flat_map(call => dice.with_starts(call)) } else { calls }
}

pub fn drawn_paths(seed: Int) -> List<NamePath<Space, Text>> {
  var dice = Dice { rng: random.new(u64(seed) + 1_000_000), is_shouted: false }
  List.filled_by(3, _ => dice.path())
}

type Dice { rng: random.Rng, is_shouted: Bool }

fn Dice.word(edit self, words: [Text]) -> Text {
  word = words[@rng.below(words.size)]
  if @rng.below(2) == 0 and @is_shouted { word.upper_ascii() } else { word }
}

fn Dice.with_starts(edit self, call: Call) -> List<Call> {
  :given(given) = call else return [call]
  if given is :import_name(_, _, _, _, _, _) { return [call] }
  List<Call>.filled_by([1, 1, 2][@rng.below(3)], _ => {
    if @rng.below(4) == 0 { call } else { :started(given, @word(scopes + ["f"])) }
  })
}

fn Dice.space(edit self) -> Space {
  if @rng.below(10) == 0 { :types } else { :values }
}

fn Dice.path(edit self) -> NamePath<Space, Text> {
  size = [1, 1, 1, 2, 2, 3][@rng.below(6)]
  List.filled_by(size, _ => Part<Space, Text> { namespace: @space(), name: @word(names) })
}
