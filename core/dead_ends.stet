// Says where the routes of a search with no hits stopped. An unbound answer's clues come from
// these.

part of search

// `fact` is the binding where a route stopped, and `by` is the import by path that it came of.
pub type DeadEnd =
  | not_exported(fact: Size, by: Size?)
  | broken_import(fact: Size)
  | no_source(fact: Size, by: Size)

// Lists the bindings where the routes stopped, nearest first.
pub fn Search.dead_ends(self, index: Index) -> List<DeadEnd> {
  require @hits.is_empty()
  claim if @is_searched(index) { @are_dead_ends(index, result) }

  var found = DeadEnds { list: [], topics: Set() }
  for at in 0..@reached.size {
    if index.bindings.get(@reached.key_at(at).place) is some(links) and not @has_come_back(at) {
      @add_dead_ends(edit found, index, at, links)
    }
  }

  take found.list
}

// An import that comes back to where its route began has made a cycle, and exporting wouldn't mend
// that. So it leaves no clue.
fn Search.has_come_back(self, at: Size) -> Bool {
  proved require at < @reached.size

  lookup = @reached.key_at(at)
  not lookup.is_lexical
    and @reached.position(Lookup { ..lookup, is_lexical: true }) is some(earlier)
    and earlier < at
}

// Adds the dead ends among the bindings that one lookup met. A binding that it could see gave no
// hit, so that one is an import that led nowhere.
fn Search.add_dead_ends(self, edit found: DeadEnds, index: Index, at: Size, links: [Link]) {
  spec was_right =
    @hits.is_empty() and @is_searched(index) and @are_dead_ends(index, old found.list)

  proved require at < @reached.size and index.bindings.get(@reached.key_at(at).place) == links
  claim if was_right { @are_dead_ends(index, found.list) }

  (place, sees_private) = (@reached.key_at(at).place, @sees_private(at))
  exported = exported_beside_private(@importer, sees_private, links)

  // The index keeps the links that have one target together.
  var first_alike = links[0]
  for link in links {
    invariant if was_right { @are_dead_ends(index, found.list) }

    // This and the lemma below keep the proof short, and each importer's `stet add` repeats it.
    prove is_binding(index.facts, place, link) and @has_looked_at(place)

    if link.target != first_alike.target { first_alike = link }
    if is_own(@importer, link) or has_given_way(index, link) { continue }
    if sees(@importer, sees_private, link) {
      if link.target is :path_binding and link.by is some(by) {
        found.add(:sourceless(by), :no_source(link.fact, by))
      } else {
        found.add(:broken(first_alike.fact), :broken_import(link.fact))
      }
    } else if not exported.has(link.target) {
      proof lone_link_is_withheld(index, @importer, place, link)
      found.add(:private(links[0].fact), :not_exported(link.fact, link.by))
    }
  }
}

// What a clue is about. Several links, or two lookups in one place, may have the same to say.
type Topic =
  | private(first_fact: Size)  // A place, which its first link stands for.
  | broken(first_fact: Size)   // The same for a place's links that have one target.
  | sourceless(by: Size)

// Keeps the first dead end on each topic.
type DeadEnds { list: List<DeadEnd>, topics: Set<Topic> }

inline fn DeadEnds.add(edit self, topic: Topic, dead_end: DeadEnd) {
  if @topics.add(topic) { @list.push(dead_end) }
}

// Once an import by path has found a source, that source's link speaks for it.
fn has_given_way(index: Index, link: Link) -> Bool {
  link.target is :path_binding and link.by is some(by) and index.sourced.has(by)
}

// What's imported both ways is exported, even if one of the two came by a path. So if some link is
// hidden for being private, this returns what the exported ones lead to.
fn exported_beside_private(importer: Importer?, sees_private: Bool, links: [Link]) -> Set<Target> {
  claim every link in links {
    if not sees(importer, sees_private, link)
        and not is_left_out(importer, link)
        and not result.has(link.target) {
      has_no_twin(importer, links, link)
    }
  }

  if sees_private or links.all(link => link.is_exported) { return Set() }
  Set.of(
    links
      .filter(link => sees(importer, sees_private, link) and link.target is not :path_binding)
      .map(link => link.target)
  )
}
