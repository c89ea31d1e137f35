// Files the facts where the search will look for them, in a way that doesn't depend on their order.

import ./ancestry { Rung, climb, is_ladder, ladder_of }
import ./facts { NumberedFact, Place }
import ./nesting {
  NestingError, Parent, has_just_parents, has_no_loop, is_fault, nesting_stays, parents_of,
}
import ./owning { Body, TwoScopes, bodies_of, has_just_bodies, have_one_owner }

pub type Target =
  | declaration(Size)
  | import_all(scope: Size)
  | import_name(scope: Size, name: Size)
  | path_binding  // It only binds the name. See NumberedFact.

// A declaration or an import. `fact` is the position of the fact that it came from, and `by` is
// that fact's import by path.
pub data Link { target: Target, is_exported: Bool, fact: Size, by: Size? }

// `parents`, `rungs` and `wildcards` have an item for each scope. Among equally short routes, the
// search takes the one whose links come first in these lists.
pub type Index {
  pub readonly parents: List<Parent?>,
  rungs: List<Rung>,
  pub readonly bodies: Map<Size, Body>,  // The scope that each declaration owns.
  pub readonly wildcards: List<List<Link>>,
  pub readonly bindings: Map<Place, List<Link>>,
  pub readonly sourced: Set<Size>,  // The imports by path, as each found its first source.
  pub readonly name_count: Size,
  pub readonly facts: ProofOnly<List<NumberedFact>>,
}
  claim @wildcards.size == @parents.size
  claim every fact in @facts { fact.is_within(@parents.size, @name_count) }
  // It holds just what the facts said.
  claim has_just_parents(@facts, @parents) and has_no_loop(@facts)
  claim is_ladder(@facts, @parents, @rungs)
  claim has_just_bodies(@facts, @bodies)
  claim has_just_wildcards(@facts, @wildcards, @facts.size)
  claim has_just_bindings(@facts, @bindings, @facts.size)
  claim every fact in @facts {
    if fact.source_for() is some(by) { @sourced.has(by) }
  }
  // It holds each thing once, so a search never pays for how often that was said.
  claim every links in @wildcards { has_no_repeats(links) }
  claim every _, links in @bindings { has_no_repeats(links) }

pub spec fn has_no_repeats(links: [Link]) -> Bool {
  every j in 0..links.size {
    every i in 0..j {
      links[i].target != links[j].target or links[i].by != links[j].by
    }
  }
}

// The link says what its fact does, and that fact is a wildcard import of this scope's.
pub spec fn is_wildcard(facts: [NumberedFact], scope: Int, link: Link) -> Bool {
  facts.get(link.fact) is some(:import_all(importer, source, is_exported, by))
    and importer == scope
    and link.target == :import_all(source)
    and link.is_exported == is_exported
    and link.by == by
}

// The link says what its fact does, and that fact binds this name, in this scope and namespace.
pub spec fn is_binding(facts: [NumberedFact], at: Place, link: Link) -> Bool {
  match link.target {
    :declaration(declaration) =>
      facts.get(link.fact) == :declaration(at, declaration, link.is_exported) and link.by is none
    :import_name(source, name) =>
      facts.get(link.fact) == :import_name(at, source, name, link.is_exported, link.by)
    :path_binding =>
      link.by is some(by) and facts.get(link.fact) == :path_binding(at, link.is_exported, by)
    :import_all(_) => false
  }
}

// Some link stands for this declaration or import, though it may have come from a repeat of it. An
// exported link stands for a private one too, since it shows wherever that would.
pub spec fn offers(links: [Link], target: Target, is_exported: Bool, by: Size?) -> Bool {
  any link in links {
    link.target == target and link.by == by and (link.is_exported or not is_exported)
  }
}

// Each link comes from a fact, and each wildcard among the first `count` facts has its link.
pub spec fn has_just_wildcards(facts: [NumberedFact], wildcards: [List<Link>], count: Int) -> Bool {
  (every scope, links in wildcards {
    every link in links { is_wildcard(facts, scope, link) }
  })
    and every number in 0..min(count, facts.size) {
      if facts[number] is :import_all(scope, source, is_exported, by) {
        scope < wildcards.size and offers(wildcards[scope], :import_all(source), is_exported, by)
      }
    }
}

// The same for bindings. A place with no links would still shadow, so there's none.
pub spec fn has_just_bindings(
  facts: [NumberedFact],
  bindings: Map<Place, List<Link>>,
  count: Int,
) -> Bool {
  (every at, links in bindings {
    links.size > 0 and every link in links { is_binding(facts, at, link) }
  })
    and every number in 0..min(count, facts.size) {
      match facts[number] {
        :declaration(at, declaration, is_exported) =>
          bindings.has(at) and offers(bindings[at], :declaration(declaration), is_exported, none)
        :import_name(at, source, name, is_exported, by) =>
          bindings.has(at) and offers(bindings[at], :import_name(source, name), is_exported, by)
        :path_binding(at, is_exported, by) =>
          bindings.has(at) and offers(bindings[at], :path_binding, is_exported, by)
        :nesting(_, _) | :owning(_, _) | :import_all(_, _, _, _) | :hidden_binding(_) => true
      }
    }
}

pub fn Index.new(facts: [NumberedFact], scope_count: Size, name_count: Size) -> Index
    fails NestingError | TwoScopes {
  require facts.all(fact => fact.is_within(scope_count, name_count) and fact.by() is none)
  claim if succeeds {
    result.facts == facts
      and result.parents.size == scope_count
      and result.name_count == name_count
      and result.sourced.is_empty()
  }

  claim if fails NestingError(error) { is_fault(facts, error) and error.scope() < scope_count }
  claim if fails TwoScopes(error) {
    have_one_owner(facts, error.first, error.second) and error.second < scope_count
  }

  parents = parents_of(facts, scope_count)
  Index {
    rungs: ladder_of(parents, proof_only(facts)),
    parents,
    bodies: bodies_of(facts),
    wildcards: wildcards_of(facts, scope_count),
    bindings: bindings_of(facts),
    sourced: Set(),
    name_count,
    facts: proof_only(facts),
  }
}

// Adds a fact that came of an import by path, as number `number`. Call `tidy` after the last one,
// or the order of adding will choose between equally short routes.
internal fn Index.add(edit self, fact: NumberedFact, number: Size) {
  proved require number == @facts.size and fact.is_within(@parents.size, @name_count)
  proved require fact.by() is not none
    and every other in @facts { other.as_exported() != fact.as_exported() }
  claim @facts == old @facts + [fact] and @has_counts_of(old self)
  claim every by in @sourced { (old @sourced).has(by) or fact.by() == by }

  proof nesting_stays(@facts + [fact], @facts)
  proof nesting_stays(@facts, @facts + [fact])
  file_wildcard(edit @wildcards, fact, number)
  file_binding(edit @bindings, fact, number)
  if fact.source_for() is some(by) { @sourced.add(by) }
  @facts = proof_only(@facts + [fact])
}

pub fn Index.tidy(edit self) {
  claim @facts == old @facts and @has_counts_of(old self)

  tidy_wildcards(edit @wildcards, @facts)
  tidy_bindings(edit @bindings, @facts)
}

// Returns the scope around `inner` that's no deeper than `outer`, which is `outer` if that's around
// it.
pub fn Index.climb(self, inner: Size, outer: Size) -> Size {
  climb(@parents, @rungs, inner, outer, @facts)
}

pub spec fn Index.has_counts_of(self, other: Index) -> Bool {
  @parents.size == other.parents.size and @name_count == other.name_count
}

pub spec fn is_direct_import(link: Link) -> Bool {
  link.target is :import_name(_, _) and link.by is none
}

// Returns each import by name that was given straight from a scope, as its place and its link.
pub fn Index.direct_imports(self) -> List<(Place, Link)> {
  claim every (at, link) in result {
    is_direct_import(link) and @bindings.has(at) and @bindings[at].has(link)
  }

  claim every at, links in @bindings {
    every link in links {
      if is_direct_import(link) { result.has((at, link)) }
    }
  }

  var found = List<(Place, Link)>()
  for at, links in @bindings {
    for link in links {
      if link.target is :import_name(_, _) and link.by is none { found.push((at, link)) }
    }
  }

  found.sort_by(((at, link)) => (at.scope, at.namespace, at.name, link_key(link)))
  found
}

fn wildcards_of(facts: [NumberedFact], scope_count: Size) -> List<List<Link>> {
  proved require every fact in facts { fact.scope() < scope_count }
  claim result.size == scope_count and has_just_wildcards(facts, result, facts.size)
  claim every links in result { has_no_repeats(links) }

  var wildcards = List.filled(scope_count, List<Link>())
  for number, fact in facts { file_wildcard(edit wildcards, fact, number) }

  tidy_wildcards(edit wildcards, proof_only(facts))
  wildcards
}

fn tidy_wildcards(edit wildcards: List<List<Link>>, facts: ProofOnly<List<NumberedFact>>) {
  proved require has_just_wildcards(facts, wildcards, facts.size)
  claim wildcards.size == old wildcards.size and has_just_wildcards(facts, wildcards, facts.size)
  claim every links in wildcards { has_no_repeats(links) }

  for edit links in wildcards { tidy_links(edit links) }
}

fn bindings_of(facts: [NumberedFact]) -> Map<Place, List<Link>> {
  claim has_just_bindings(facts, result, facts.size)
  claim every _, links in result { has_no_repeats(links) }

  var bindings = Map<Place, List<Link>>()
  for number, fact in facts {
    invariant has_just_bindings(facts, bindings, number)

    file_binding(edit bindings, fact, number)
  }

  tidy_bindings(edit bindings, proof_only(facts))
  bindings
}

fn tidy_bindings(edit bindings: Map<Place, List<Link>>, facts: ProofOnly<List<NumberedFact>>) {
  proved require has_just_bindings(facts, bindings, facts.size)
  claim has_just_bindings(facts, bindings, facts.size)
  claim every _, links in bindings { has_no_repeats(links) }

  for _, edit links in bindings {
    invariant has_just_bindings(facts, bindings, facts.size)

    tidy_links(edit links)
  }
}

fn file_wildcard(edit wildcards: List<List<Link>>, fact: NumberedFact, number: Size) {
  proved require fact.scope() < wildcards.size

  :import_all(scope, source, is_exported, by) = fact else return
  wildcards[scope].push(Link { target: :import_all(source), is_exported, fact: number, by })
}

fn file_binding(edit bindings: Map<Place, List<Link>>, fact: NumberedFact, number: Size) {
  (at, target, is_exported, by): (Place, Target, Bool, Size?) = match fact {
    :declaration(at, declaration, is_exported) => (at, :declaration(declaration), is_exported, none)
    :import_name(at, source, name, is_exported, by) =>
      (at, :import_name(source, name), is_exported, by)
    :path_binding(at, is_exported, by) => (at, :path_binding, is_exported, by)
    :nesting(_, _) | :owning(_, _) | :import_all(_, _, _, _) | :hidden_binding(_) => return
  }

  bindings.get_or_insert(at, []).push(Link { target, is_exported, fact: number, by })
}

// Without the sort, the order of the facts would choose between two equally short routes or clues.
// Without dropping the repeats, each search would follow them all. The one that's kept is exported
// if any is, so that no clue calls an export private. Each import by path keeps its own links,
// since it can be left out.
fn tidy_links(edit links: List<Link>) {
  claim every link in links { (old links).has(link) }
  claim every link in old links { offers(links, link.target, link.is_exported, link.by) }
  claim has_no_repeats(links)

  links.sort_by(link => (link_key(link), not link.is_exported))
  links.dedup_by(link_key)

  // Without this, the proof takes a long search.
  prove every j in 0..links.size {
    every i in 0..j { link_key(links[i]) < link_key(links[j]) }
  }
}

fn link_key(link: Link) -> (Int, Size, Size, Int) {
  by: Int = link.by else -1
  match link.target {
    :declaration(declaration) => (0, declaration, 0, by)
    :import_all(scope) => (1, scope, 0, by)
    :import_name(scope, name) => (2, scope, name, by)
    :path_binding => (3, 0, 0, by)
  }
}
