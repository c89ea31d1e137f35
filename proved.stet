// Generic code is proved for the types and orders that it's given. These stand for any user's: a
// value is known only by an id, and an order may sort ids in any way, or be no order at all.

import ./core/ranking { is_consistent }
import ./scopegraph {
  Answer, BuildError, Builder, FaultyImport, Graph, NamePath, Orders, PathAnswer, Reference,
  ascending,
}

pub type Order = by_key(Map<Int, Int>) | by_verdict(List<(Int, Int)>)

fn comes_before(a: Int, b: Int, order: Order) -> Bool {
  match order {
    :by_key(keys) => (keys.get(a) else a) < (keys.get(b) else b)
    :by_verdict(pairs) => pairs.has((a, b))
  }
}

// The claims about consistent orders would be empty if no order met that condition.
pub proof fn sorting_by_any_key_is_consistent(keys: Map<Int, Int>) {
  claim is_consistent<Int>((a, b) => comes_before(a, b, :by_key(keys)))
}

// `ascending` follows `<`, and never takes two different values for one, even where `<` can't
// compare them.
pub proof fn ascending_tells_values_apart() {
  claim tells_apart<Int>() and tells_apart<F64>() and tells_apart<(Int, F64)>()
}

spec fn tells_apart<T: Ordered>() -> Bool {
  every a: T {
    every b: T {
      (a == b) == not (ascending(a, b) or ascending(b, a))
        and if a < b { ascending(a, b) and not ascending(b, a) }
    }
  }
}

pub fn any_builder(orders: [Order; 4]) -> Builder<Int, Int, Int, Int> {
  Builder.new(Orders {
    scope: comes_before(_, _, orders[0]),
    namespace: comes_before(_, _, orders[1]),
    name: comes_before(_, _, orders[2]),
    declaration: comes_before(_, _, orders[3]),
  })
}

pub fn build(take builder: Builder<Int, Int, Int, Int>) -> Graph<Int, Int, Int, Int>
    fails BuildError<Int> {
  builder.build()
}

pub fn resolve(
  graph: Graph<Int, Int, Int, Int>,
  at: Reference<Int, Int, Int>,
) -> List<Answer<Int, Int, Int>> {
  [graph.resolve(at), graph.resolve_export(at)] + graph.resolve_all([at])
}

pub fn resolve_path(
  graph: Graph<Int, Int, Int, Int>,
  scope: Int,
  path: NamePath<Int, Int>,
) -> PathAnswer<Int, Int, Int> {
  graph.resolve_path(scope, path)
}

pub fn faulty_imports(graph: Graph<Int, Int, Int, Int>) -> List<FaultyImport<Int, Int, Int, Int>> {
  graph.faulty_imports()
}
