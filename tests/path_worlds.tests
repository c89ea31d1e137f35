// Small graphs with imports by path, for generated tests.

import random
import scopegraph { Builder, FaultyImport, Graph, NamePath, Orders, Part, Reference, Visibility }
import ./helpers { Space, word_orders }

pub const scopes: List<Text> = ["a", "b", "c", "d", "e"]
pub const names: List<Text> = ["x", "y", "z"]

pub type Finished = Graph<Text, Space, Text, Int>

// A call on a Builder, with its arguments.
pub type Call =
  | nest(Text, Text)
  | own(Int, Text)
  | declare(Text, Space, Text, Int, Visibility)
  | import_all(Text, Text, Visibility)
  | import_name(Text, Space, Text, Text, Text, Visibility)
  | import_all_by_path(Text, NamePath<Space, Text>, Visibility, start: Text?)
  | import_name_by_path(Text, Space, Text, NamePath<Space, Text>, Text, Visibility, start: Text?)

// The scope that the call is about, which for an import is the importing one.
pub fn Call.scope(self) -> Text {
  match self {
    :nest(scope, _)
      | :own(_, scope)
      | :declare(scope, _, _, _, _)
      | :import_all(scope, _, _)
      | :import_name(scope, _, _, _, _, _)
      | :import_all_by_path(scope, _, _, _)
      | :import_name_by_path(scope, _, _, _, _, _, _) => scope
  }
}

pub fn Call.path(self) -> NamePath<Space, Text>? {
  match self {
    :import_all_by_path(_, path, _, _) | :import_name_by_path(_, _, _, path, _, _, _) => path
    else => none
  }
}

// A direct wildcard is the one import that's never listed.
pub fn Call.may_be_faulty(self) -> Bool {
  self is :import_name(_, _, _, _, _, _) or @path() is not none
}

// Where an import's path starts, whether or not the call names a start.
pub fn Call.start(self) -> Text {
  match self {
    :import_all_by_path(_, _, _, some(start))
      | :import_name_by_path(_, _, _, _, _, _, some(start)) => start
    else => @scope()
  }
}

// A call that has no path stays as it is.
pub fn Call.starting_in(self, start: Text?) -> Call {
  match self {
    :import_all_by_path(at, path, shown, _) => :import_all_by_path(at, path, shown, start)
    :import_name_by_path(at, space, name, path, other, shown, _) =>
      :import_name_by_path(at, space, name, path, other, shown, start)
    else => self
  }
}

pub fn Call.as_exported(self) -> Call {
  match self {
    :declare(at, space, name, decl, _) => :declare(at, space, name, decl, :exported)
    :import_all(at, source, _) => :import_all(at, source, :exported)
    :import_name(at, space, name, source, other, _) =>
      :import_name(at, space, name, source, other, :exported)
    :import_all_by_path(at, path, _, start) => :import_all_by_path(at, path, :exported, start)
    :import_name_by_path(at, space, name, path, other, _, start) =>
      :import_name_by_path(at, space, name, path, other, :exported, start)
    :nest(_, _) | :own(_, _) => self
  }
}

// Whether the call declares that name there, or imports it by name.
pub fn Call.binds(self, at: Reference<Text, Space, Text>) -> Bool {
  self is :declare(scope, namespace, name, _, _)
      | :import_name(scope, namespace, name, _, _, _)
      | :import_name_by_path(scope, namespace, name, _, _, _, _)
    and scope == at.scope
    and namespace == at.namespace
    and name == at.name
}

// The call that an entry of the list reports.
pub fn call_of(faulty: FaultyImport<Text, Space, Text, Int>) -> Call {
  match faulty.call {
    :import_name(at, space, name, source, other, shown) => {
      expect faulty.start is none
      :import_name(at, space, name, source, other, shown)
    }
    :import_all_by_path(at, path, shown) => :import_all_by_path(at, path, shown, faulty.start)
    :import_name_by_path(at, space, name, path, other, shown) =>
      :import_name_by_path(at, space, name, path, other, shown, faulty.start)
  }
}

pub fn parent_of(calls: [Call], scope: Str) -> Text? {
  some(:nest(_, outer)) =
    calls.first_where(call => call is :nest(inner, _) and inner == scope) else return none
  outer
}

// Whether `inner` is `outer`, or is nested in it at any depth.
pub fn is_within(calls: [Call], inner: Str, outer: Str) -> Bool {
  inner == outer or (parent_of(calls, inner) is some(parent) and is_within(calls, parent, outer))
}

pub fn build(
  calls: [Call],
  take orders: Orders<Text, Space, Text, Int> = word_orders(),
) -> Finished {
  var builder = Builder<Text, Space, Text, Int>.new(orders)
  for call in calls {
    match call {
      :nest(inner, outer) => builder.nest(inner, outer)
      :own(decl, scope) => builder.own(decl, scope)
      :declare(scope, space, name, decl, shown) => builder.declare(scope, space, name, decl, shown)
      :import_all(scope, source, shown) => builder.import_all(scope, source, shown)
      :import_name(scope, space, name, source, other, shown) =>
        builder.import_name(scope, space, name, source, other, shown)
      :import_all_by_path(scope, path, shown, start) =>
        builder.import_all_by_path(scope, path, shown, start)
      :import_name_by_path(scope, space, name, path, other, shown, start) =>
        builder.import_name_by_path(scope, space, name, path, other, shown, start)
    }
  }

  builder.build()
}

pub fn every_reference() -> List<Reference<Text, Space, Text>> {
  scopes.flat_map(scope => Space.all.flat_map(namespace => {
    names.map(name => Reference<Text, Space, Text> { scope, namespace, name })
  }))
}

// With `is_shouted`, the same graph has some of its words in capitals. With `has_starts`, most of
// its paths name a start, which may be a scope that has nothing, and some are given twice.
pub fn drawn_calls(seed: Int, has_starts: Bool, is_shouted: Bool = false) -> List<Call> {
  var dice = Dice { rng: random.new(u64(seed)), is_shouted }, calls = List<Call>()
  for inner in 1..scopes.size {
    if dice.rng.below(4) > 0 {
      calls.push(:nest(scopes[inner], scopes[dice.rng.below(inner)]))
    }
  }

  for decl in 0..5 { calls.push(:own(decl, dice.word(scopes))) }
  for _ in 0..8 + dice.rng.below(14) {
    (scope, space, name) = (dice.word(scopes), dice.space(), dice.word(names))
    shown: Visibility = if dice.rng.below(4) == 0 { :private } else { :exported }
    calls.push(match dice.rng.below(12) {
      0..=4 => :declare(scope, space, name, dice.rng.below(6), shown)
      5 => :import_all(scope, dice.word(scopes), shown)
      6 => :import_name(scope, space, name, dice.word(scopes), dice.word(names), shown)
      7..=9 => :import_all_by_path(scope, dice.path(), shown, none)
      else => :import_name_by_path(scope, space, name, dice.path(), dice.word(names), shown, none)
    })
  }

  if has_starts { calls.flat_map(call => dice.with_starts(call)) } else { calls }
}

pub fn drawn_paths(seed: Int) -> List<NamePath<Space, Text>> {
  var dice = Dice { rng: random.new(u64(seed) + 1_000_000), is_shouted: false }
  List.filled_by(3, _ => dice.path())
}

type Dice { rng: random.Rng, is_shouted: Bool }

fn Dice.word(edit self, words: [Text]) -> Text {
  word = words[@rng.below(words.size)]
  if @rng.below(2) == 0 and @is_shouted { word.upper_ascii() } else { word }
}

fn Dice.with_starts(edit self, call: Call) -> List<Call> {
  if call.path() is none { return [call] }
  List<Call>.filled_by([1, 1, 2][@rng.below(3)], _ => {
    if @rng.below(4) == 0 { call } else { call.starting_in(@word(scopes + ["f"])) }
  })
}

fn Dice.space(edit self) -> Space {
  if @rng.below(10) == 0 { :types } else { :values }
}

fn Dice.path(edit self) -> NamePath<Space, Text> {
  size = [1, 1, 1, 2, 2, 3][@rng.below(6)]
  List.filled_by(size, _ => Part<Space, Text> { namespace: @space(), name: @word(names) })
}
