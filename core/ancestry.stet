// Says whether one scope is inside another, in about the logarithm of the steps between them. If it
// went a parent at a time, each import that names a start would pay for how deep it's nested.

import ./facts { NumberedFact, max_size }
import ./nesting {
  Parent, encloses, has_just_parents, has_no_loop, is_nested_in, nesting_goes_on,
  nesting_is_transitive, nesting_starts_at_parent,
}

// `depth` counts the scopes that a scope is nested in, and `jump` is one of them, if there are any.
pub data Rung { depth: Size, jump: Size }

pub spec fn is_ladder(facts: [NumberedFact], parents: [Parent?], rungs: [Rung]) -> Bool {
  rungs.size == parents.size
    and every scope in 0..rungs.size { has_rung(facts, parents, rungs, scope) }
}

spec fn has_rung(facts: [NumberedFact], parents: [Parent?], rungs: [Rung], scope: Size) -> Bool {
  rung = rungs.get(scope) else return false
  rung.jump < rungs.size and match parents.get(scope) {
    some(some(parent)) => rungs.get(parent.scope) is some(outer)
      and rung.depth == outer.depth + 1
      and is_nested_in(facts, scope, rung.jump)
    else => rung.depth == 0 and rung.jump == scope
  }
}

internal fn ladder_of(parents: [Parent?], facts: ProofOnly<List<NumberedFact>>) -> List<Rung> {
  proved require has_just_parents(facts, parents) and has_no_loop(facts)
  claim is_ladder(facts, parents, result)

  // A scope that has a parent is at depth 0 until it's placed, which is after its parent is.
  var rungs = List.filled_by(parents.size, scope => Rung { depth: 0, jump: scope })
  var unplaced = List<Size>()
  for first in 0..parents.size {
    invariant is_partly_placed(facts, parents, rungs) and unplaced.is_empty()
    invariant every earlier in 0..first { is_placed(parents, rungs, earlier) }

    var scope: Size = first
    while rungs[scope].depth == 0 and parents[scope] is some(parent) {
      invariant scope < rungs.size and is_way_out(parents, rungs, first, unplaced, scope)
      invariant every inner in unplaced { is_nested_in(facts, inner, scope) }
      decreases max_size - unplaced.size

      proof nesting_goes_on(facts, scope, parent.scope)
      unplaced.push(scope)
      scope = parent.scope
    }

    while unplaced.last() is some(inner) {
      invariant is_partly_placed(facts, parents, rungs)
      invariant every earlier in 0..first { is_placed(parents, rungs, earlier) }
      invariant is_placed(parents, rungs, scope)
        and is_way_out(parents, rungs, first, unplaced, scope)
      decreases unplaced.size

      place(edit rungs, inner, scope, proof_only(parents), facts)
      _ = unplaced.pop()
      scope = inner
    }
  }

  rungs
}

spec fn is_placed(parents: [Parent?], rungs: [Rung], scope: Size) -> Bool {
  scope < rungs.size and (rungs[scope].depth > 0 or parents.get(scope) is some(none))
}

spec fn is_partly_placed(facts: [NumberedFact], parents: [Parent?], rungs: [Rung]) -> Bool {
  rungs.size == parents.size and every scope in 0..rungs.size {
    rungs[scope].depth <= rungs.count(rung => rung.depth > 0)
      and if is_placed(parents, rungs, scope) {
        has_rung(facts, parents, rungs, scope)
          and is_placed(parents, rungs, rungs[scope].jump)
          and if parents[scope] is some(parent) { is_placed(parents, rungs, parent.scope) }
      }
  }
}

// These different scopes aren't placed, and lead a parent at a time from `first` to `last`.
spec fn is_way_out(
  parents: [Parent?],
  rungs: [Rung],
  first: Size,
  way: [Size],
  last: Size,
) -> Bool {
  (way.first() else last) == first and every j in 0..way.size {
    rungs.get(way[j])?.depth == 0
      and parents.get(way[j]) is some(some(parent))
      and parent.scope == (way.get(j + 1) else last)
      and every i in 0..j { way[i] != way[j] }
  }
}

// Two jumps of one length make the next, so they're 1, 1, 3, 1, 1, 3, 7 and so on.
fn place(
  edit rungs: List<Rung>,
  scope: Size,
  parent: Size,
  parents: ProofOnly<List<Parent?>>,
  facts: ProofOnly<List<NumberedFact>>,
) {
  proved require has_just_parents(facts, parents) and is_partly_placed(facts, parents, rungs)
  proved require is_placed(parents, rungs, parent) and not is_placed(parents, rungs, scope)
  proved require parents.get(scope) is some(some(outer)) and outer.scope == parent
  claim is_partly_placed(facts, parents, rungs) and is_placed(parents, rungs, scope)
  claim rungs == (old rungs).with_item_at(scope, rungs[scope])

  near = rungs[parent]
  middle = rungs[near.jump]
  are_equal = near.depth - middle.depth == middle.depth - rungs[middle.jump].depth
  proof nesting_goes_on(facts, scope, parent)
  proof nesting_is_transitive(facts, scope, near.jump, middle.jump)
  rungs[scope] = Rung { depth: near.depth + 1, jump: if are_equal { middle.jump } else { parent } }
}

// Goes out from `inner` until it's no deeper than `outer`, so it ends there just if it was inside.
internal fn climb(
  parents: [Parent?],
  rungs: [Rung],
  inner: Size,
  outer: Size,
  facts: ProofOnly<List<NumberedFact>>,
) -> Size {
  proved require has_just_parents(facts, parents) and is_ladder(facts, parents, rungs)
  claim (result == outer) == encloses(facts, outer, inner)
  claim agree_from(facts, result, inner, outer)

  // A scope that no fact mentions isn't inside any other, and has none inside it.
  proof outer_is_shallower(facts, parents, rungs, inner, outer)
  if max(inner, outer) >= rungs.size { return inner }

  // A `while` would do, but `stet add` can't see that it ends.
  var scope = inner
  for steps in 0..rungs[inner].depth {
    invariant scope < rungs.size and agree_from(facts, scope, inner, outer)
    invariant rungs[scope].depth <= rungs[inner].depth - steps

    if rungs[scope].depth <= rungs[outer].depth { break }
    parent = parents[scope] else break
    jump = rungs[scope].jump
    next = if rungs[jump].depth >= rungs[outer].depth { jump } else { parent.scope }
    proof nesting_goes_on(facts, scope, parent.scope)
    proof outer_is_shallower(facts, parents, rungs, scope, next)
    prove every around: Size {
      if encloses(facts, around, outer) {
        encloses(facts, around, scope) == encloses(facts, around, next)
      }
    } by {
      jump_misses_nothing(facts, parents, rungs, scope, next, around)
    }

    scope = next
  }

  scope
}

// Of `outer` and the scopes that it's nested in, these two are inside the same ones.
pub spec fn agree_from(facts: [NumberedFact], one: Size, other: Size, outer: Size) -> Bool {
  every around: Size {
    if encloses(facts, around, outer) {
      encloses(facts, around, one) == encloses(facts, around, other)
    }
  }
}

proof fn outer_is_shallower(
  facts: [NumberedFact],
  parents: [Parent?],
  rungs: [Rung],
  inner: Size,
  outer: Size,
) {
  require has_just_parents(facts, parents) and is_ladder(facts, parents, rungs)
  decreases rungs.get(inner)?.depth else 0

  claim if is_nested_in(facts, inner, outer) {
    max(inner, outer) < rungs.size and rungs[outer].depth < rungs[inner].depth
  }

  nesting_starts_at_parent(facts, parents, inner, outer)
  if parents.get(inner) is some(some(parent)) {
    outer_is_shallower(facts, parents, rungs, parent.scope, outer)
  }
}

// A jump passes over only scopes that are deeper than where it lands.
proof fn jump_misses_nothing(
  facts: [NumberedFact],
  parents: [Parent?],
  rungs: [Rung],
  scope: Size,
  jump: Size,
  outer: Size,
) {
  require has_just_parents(facts, parents) and is_ladder(facts, parents, rungs)
  require max(scope, max(jump, outer)) < rungs.size and encloses(facts, jump, scope)
  decreases rungs[scope].depth

  claim if rungs[outer].depth <= rungs[jump].depth {
    encloses(facts, outer, scope) == encloses(facts, outer, jump)
  }

  outer_is_shallower(facts, parents, rungs, scope, jump)
  nesting_starts_at_parent(facts, parents, scope, jump)
  if scope != jump and parents[scope] is some(parent) {
    jump_misses_nothing(facts, parents, rungs, parent.scope, jump, outer)
  }
}
