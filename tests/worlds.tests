// Small graphs for generated tests. There are few values of each kind, so that they collide.

import random
import scopegraph { NamePath, Part, Reference, Visibility }
import ./calls { Call, is_within, parents }
import ./helpers { Space }

pub const scopes: List<Text> = ["a", "b", "c", "d", "e"]
pub const names: List<Text> = ["x", "y", "z"]

pub fn every_reference() -> List<Reference<Text, Space, Text>> {
  scopes.flat_map(scope => Space.all.flat_map(namespace => {
    names.map(name => Reference<Text, Space, Text> { scope, namespace, name })
  }))
}

// A graph without paths uses just the first two names.
pub const scope_count = 5
pub const name_count = 2
pub const decl_count = 4

pub type ScopeNumber = Int where 0 <= it < scope_count
pub type NameNumber = Int where 0 <= it < name_count
pub type Decl = Int where 0 <= it < decl_count

pub type Kind = nest | declare | import_all | import_name

// The choices that make one call with no path. A test's parameters can be generated as these.
pub data Pick {
  kind: Kind,
  scopes: (ScopeNumber, ScopeNumber),
  names: (NameNumber, NameNumber),
  space: Space,
  decl: Decl,
  shown: Visibility,
}

pub fn picked_calls(picks: [Pick]) -> List<Call> { picks.map(pick => pick.call()) }

fn Pick.call(self) -> Call {
  (scope, other, name) = (scopes[@scopes.0], scopes[@scopes.1], names[@names.0])
  match @kind {
    :nest => :nest(scope, other)
    :declare => :declare(scope, @space, name, @decl, @shown)
    :import_all => :import_all(scope, other, @shown)
    :import_name => :import_name(scope, @space, name, other, names[@names.1], @shown)
  }
}

// Leaves out each nesting that `build` would refuse, given those before it.
pub fn well_nested(calls: [Call]) -> List<Call> {
  var kept = List<Call>()
  for call in calls {
    if call is :nest(inner, outer) {
      if not parents(kept, inner).is_empty() or is_within(kept, outer, inner) { continue }
    }

    kept.push(call)
  }

  kept
}

// A graph without paths that's mostly imports. Generated lists are mostly short, or so full of
// declarations that no route goes far.
pub fn tangled_calls(seed: Int) -> List<Call> {
  var rng = random.new(u64(seed))
  count = 6 + rng.below(16)
  well_nested(picked_calls(List.filled_by(count, _ => tangled_pick(edit rng))))
}

fn tangled_pick(edit rng: random.Rng) -> Pick {
  Pick {
    scopes: (rng.below(scope_count), rng.below(scope_count)),
    names: (rng.below(name_count), rng.below(name_count)),
    space: if rng.below(5) == 0 { :types } else { :values },
    shown: if rng.below(4) == 0 { :private } else { :exported },
    kind: match rng.below(10) {
      0..=1 => :nest
      2..=3 => :declare
      4..=5 => :import_name
      else => :import_all
    },
    decl: rng.below(decl_count),
  }
}

// A graph with imports by path. With `is_shouted`, the same graph has some of its words in
// capitals. With `has_starts`, most of its paths name a start, which may be a scope that has
// nothing, and some are given twice.
pub fn drawn_calls(seed: Int, has_starts: Bool, is_shouted: Bool = false) -> List<Call> {
  var dice = Dice { rng: random.new(u64(seed)), is_shouted }, calls = List<Call>()
  for inner in 1..scopes.size {
    if dice.rng.below(4) > 0 {
      calls.push(:nest(scopes[inner], scopes[dice.rng.below(inner)]))
    }
  }

  for decl in 0..5 { calls.push(:own(decl, dice.word(scopes))) }
  for _ in 0..8 + dice.rng.below(14) {
    (scope, space, name) = (dice.word(scopes), dice.space(), dice.word(names))
    shown: Visibility = if dice.rng.below(4) == 0 { :private } else { :exported }
    calls.push(match dice.rng.below(12) {
      0..=4 => :declare(scope, space, name, dice.rng.below(6), shown)
      5 => :import_all(scope, dice.word(scopes), shown)
      6 => :import_name(scope, space, name, dice.word(scopes), dice.word(names), shown)
      7..=9 => :import_all_by_path(scope, dice.path(), shown, none)
      else => :import_name_by_path(scope, space, name, dice.path(), dice.word(names), shown, none)
    })
  }

  if has_starts { calls.flat_map(call => dice.with_starts(call)) } else { calls }
}

pub fn drawn_paths(seed: Int) -> List<NamePath<Space, Text>> {
  var dice = Dice { rng: random.new(u64(seed) + 1_000_000), is_shouted: false }
  List.filled_by(3, _ => dice.path())
}

type Dice { rng: random.Rng, is_shouted: Bool }

fn Dice.word(edit self, words: [Text]) -> Text {
  word = words[@rng.below(words.size)]
  if @rng.below(2) == 0 and @is_shouted { word.upper_ascii() } else { word }
}

fn Dice.with_starts(edit self, call: Call) -> List<Call> {
  if call.path() is none { return [call] }
  List<Call>.filled_by([1, 1, 2][@rng.below(3)], _ => {
    if @rng.below(4) == 0 { call } else { call.starting_in(@word(scopes + ["f"])) }
  })
}

fn Dice.space(edit self) -> Space {
  if @rng.below(10) == 0 { :types } else { :values }
}

fn Dice.path(edit self) -> NamePath<Space, Text> {
  size = [1, 1, 1, 2, 2, 3][@rng.below(6)]
  List.filled_by(size, _ => Part<Space, Text> { namespace: @space(), name: @word(names) })
}
