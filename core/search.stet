// The shadowing rules and the search for declarations, on a graph whose scopes, namespaces,
// names and declarations are all numbers.

pub data Place { scope: Size, namespace: Size, name: Size }

// One thing that a scope says about a name. `fact` is for the caller, to say where it came from.
pub data Link { declaration: Size, fact: Size }
pub data Parent { scope: Size, fact: Size }

pub data Index { parents: List<Parent?>, bindings: Map<Place, List<Link>> }

// The last step of the route to a place. `from` is the position of the place before it.
data Arrival { from: Size, fact: Size }

// A declaration, and the position of the place that has it.
pub data Hit { declaration: Size, at: Size, fact: Size }

pub type Search {
  reached: Map<Place, Arrival?>,  // In the order that they were reached. The start has no Arrival.
  pub readonly hits: List<Hit>,
}

// Finds the unshadowed declarations of a name.
pub fn Search.new(index: Index, start: Place) -> Search {
  var search = Search { reached: Map.of_pairs([(start, none)]), hits: [] }, place = start
  loop {
    at = search.reached.size - 1
    if index.bindings.get(place) is some(links) {
      for link in links {
        search.hits.push(Hit { declaration: link.declaration, at, fact: link.fact })
      }

      return search
    }

    parent = index.parents[place.scope] else return search
    place.scope = parent.scope
    search.reached[place] = Arrival { from: at, fact: parent.fact }
  }
}

// Returns the facts that lead from the start to the scope of a hit.
pub fn Search.route(self, hit: Hit) -> List<Size> {
  var facts = List<Size>(), at = hit.at
  while @reached.value_at(at) is some(arrival) {
    facts.push(arrival.fact)
    at = arrival.from
  }

  facts.reverse()
  facts
}
