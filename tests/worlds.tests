// Small graphs for generated tests. There are few values of each kind, so that they collide.

import random
import scopegraph { Builder, Graph, Orders, Reference, Visibility, ascending }

pub const scope_count = 5
pub const space_count = 2
pub const name_count = 2
pub const decl_count = 4

pub type Scope = Int where 0 <= it < scope_count
pub type Space = Int where 0 <= it < space_count
pub type Name = Int where 0 <= it < name_count
pub type Decl = Int where 0 <= it < decl_count

pub type Call =
  | nest(Scope, Scope)
  | declare(Scope, Space, Name, Decl, Visibility)
  | import_all(Scope, Scope, Visibility)
  | import_name(Scope, Space, Name, Scope, Name, Visibility)

pub fn build(calls: [Call]) -> Graph<Int, Int, Int, Int> {
  build_with(calls, Orders {
    scope: ascending,
    namespace: ascending,
    name: ascending,
    declaration: ascending,
  })
}

pub fn build_with(
  calls: [Call],
  take orders: Orders<Int, Int, Int, Int>,
) -> Graph<Int, Int, Int, Int> {
  var builder = Builder<Int, Int, Int, Int>.new(orders)
  for call in calls {
    match call {
      :nest(inner, outer) => builder.nest(inner, outer)
      :declare(scope, space, name, decl, shown) => builder.declare(scope, space, name, decl, shown)
      :import_all(scope, source, shown) => builder.import_all(scope, source, shown)
      :import_name(scope, space, name, source, source_name, shown) => {
        builder.import_name(scope, space, name, source, source_name, shown)
      }
    }
  }

  builder.build()
}

pub fn every_reference() -> List<Reference<Int, Int, Int>> {
  var references = List<Reference<Int, Int, Int>>()
  for scope in 0..scope_count {
    for namespace in 0..space_count {
      for name in 0..name_count { references.push(Reference { scope, namespace, name }) }
    }
  }

  references
}

pub fn parents(calls: [Call], scope: Int) -> Set<Int> {
  var found = Set<Int>()
  for call in calls {
    if call is :nest(inner, outer) and inner == scope { found.add(outer) }
  }

  found
}

// Whether following parents from `inner` ever gets to `outer`, in no steps or more.
pub fn is_within(calls: [Call], inner: Int, outer: Int, steps_left: Int = scope_count) -> Bool {
  if inner == outer { return true }
  steps_left > 0 and parents(calls, inner).any(up => is_within(calls, up, outer, steps_left - 1))
}

// Leaves out each nesting that `build` would refuse, given those before it.
pub fn well_nested(calls: [Call]) -> List<Call> {
  var kept = List<Call>()
  for call in calls {
    if call is :nest(inner, outer) {
      if not parents(kept, inner).is_empty() or is_within(kept, outer, inner) { continue }
    }

    kept.push(call)
  }

  kept
}

// Generated lists are mostly short, or so full of declarations that no route goes far.
pub fn tangled_calls(seed: Int) -> List<Call> {
  var rng = random.new(u64(seed)), calls = List<Call>()
  for _ in 0..6 + rng.below(16) {
    (scope, other) = (rng.below(scope_count), rng.below(scope_count))
    (name, other_name) = (rng.below(name_count), rng.below(name_count))
    space = if rng.below(5) == 0 { 1 } else { 0 }
    shown: Visibility = if rng.below(4) == 0 { :private } else { :exported }
    calls.push(match rng.below(10) {
      0..=1 => :nest(scope, other)
      2..=3 => :declare(scope, space, name, rng.below(decl_count), shown)
      4..=5 => :import_name(scope, space, name, other, other_name, shown)
      else => :import_all(scope, other, shown)
    })
  }

  well_nested(calls)
}

pub fn shuffled_with_repeats(calls: [Call], seed: u64) -> List<Call> {
  var rng = random.new(seed), mixed = calls + calls.filter(_ => rng.below(3) == 0)
  rng.shuffle(edit mixed)
  mixed
}
