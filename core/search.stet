// The shadowing rules and the search for declarations, on a graph whose scopes, namespaces, names
// and declarations are all numbers.

pub data Place { scope: Size, namespace: Size, name: Size }

// A name that's being looked for. From inside its scope everything shows, and from an importer only
// what's exported.
pub data Lookup { place: Place, is_inside: Bool }

pub type Target = declaration(Size) | import_all(scope: Size) | import_name(scope: Size, name: Size)

// A declaration or an import. `fact` is only handed back, for the caller to say where it came from.
pub data Link { target: Target, is_exported: Bool, fact: Size }
pub data Parent { scope: Size, fact: Size }

// `parents` and `wildcards` have an item for each scope. Among equally short routes, the search
// takes the one whose links come first in these lists.
pub data Index {
  parents: List<Parent?>,
  wildcards: List<List<Link>>,
  bindings: Map<Place, List<Link>>,
}

// A scope that binds a name, by declaring it or importing it by name, hides what its wildcard
// imports offer...
fn Index.links(self, place: Place) -> [Link] {
  if @bindings.get(place) is some(links) { links } else { @wildcards[place.scope] }
}

// ...and what its parent offers. An importer never sees that.
fn Index.way_out(self, lookup: Lookup) -> Parent? {
  if lookup.is_inside and not @bindings.has(lookup.place) {
    @parents[lookup.place.scope]
  } else {
    none
  }
}

fn Lookup.sees(self, link: Link) -> Bool { @is_inside or link.is_exported }

// The last step of the route to a lookup. `from` is the position of the lookup before it.
data Arrival { from: Size, fact: Size }

// A declaration, and the position of the lookup that found it.
pub data Hit { declaration: Size, at: Size, fact: Size }

pub type Search {
  // In the order that they were reached, so this is the queue too. The start has no Arrival.
  reached: Map<Lookup, Arrival?>,
  pub readonly hits: List<Hit>,  // Nearest first.
}

// Finds the unshadowed declarations of a name. It searches the imports of one scope breadth first,
// and moves out to the parent only if they gave nothing.
//
// No lookup is made twice. That's right even for one that an inner scope made, since the search
// would have stopped at that scope if the lookup led anywhere.
pub fn Search.new(index: Index, start: Lookup) -> Search {
  var search = Search { reached: Map(), hits: [] }, lookup = start, arrival: Arrival? = none
  loop {
    if search.reached.has(lookup) { panic("the builder refuses a scope that's inside itself") }
    first = search.reached.size
    search.reached[lookup] = arrival

    var at = first
    while at < search.reached.size {
      search.follow_links(index, at)
      at += 1
    }

    if not search.hits.is_empty() { return search }
    parent = index.way_out(lookup) else return search
    lookup.place.scope = parent.scope
    arrival = Arrival { from: first, fact: parent.fact }
  }
}

fn Search.follow_links(edit self, index: Index, at: Size) {
  lookup = @reached.key_at(at)
  for link in index.links(lookup.place) {
    if not lookup.sees(link) { continue }

    place = match link.target {
      :import_all(scope) => Place { ..lookup.place, scope }
      :import_name(scope, name) => Place { ..lookup.place, scope, name }
      :declaration(declaration) => {
        @hits.push(Hit { declaration, at, fact: link.fact })
        continue
      }
    }

    next = Lookup { place, is_inside: false }
    _ = @reached.position_or_insert(next, Arrival { from: at, fact: link.fact })
  }
}

pub type DeadEnd = not_exported(fact: Size) | broken_import(fact: Size)

// For a search with no hits, lists the bindings where its routes stopped, nearest first. A binding
// that it could see gave no hit, so that one is an import that led nowhere.
pub fn Search.dead_ends(self, index: Index) -> List<DeadEnd> {
  require @hits.is_empty()

  var dead_ends = List<DeadEnd>(), hidden = Set<Place>(), broken = Set<(Place, Target)>()
  var seen_from_inside = Set<Place>()
  for lookup, _ in @reached {
    links = index.bindings.get(lookup.place) else continue

    // An import that comes back to where it began has made a cycle, and exporting wouldn't mend it.
    if seen_from_inside.has(lookup.place) { continue }
    if lookup.is_inside { seen_from_inside.add(lookup.place) }

    for link in links {
      if lookup.sees(link) {
        if broken.add((lookup.place, link.target)) { dead_ends.push(:broken_import(link.fact)) }
      } else if hidden.add(lookup.place) {
        dead_ends.push(:not_exported(link.fact))
      }
    }
  }

  dead_ends
}

// Returns the facts that lead from the start to the scope of a hit.
pub fn Search.route(self, hit: Hit) -> List<Size> {
  var facts = List<Size>(), at = hit.at
  while @reached.value_at(at) is some(arrival) {
    facts.push(arrival.fact)
    at = arrival.from
  }

  facts.reverse()
  facts
}
