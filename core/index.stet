// Files the facts where the search will look for them, in a way that doesn't depend on their order.

import ./facts { NumberedFact, Place }
import ./nesting { NestingError, Parent, parents_of }

pub type Target = declaration(Size) | import_all(scope: Size) | import_name(scope: Size, name: Size)

// A declaration or an import. `fact` is the position of the fact that it came from.
pub data Link { target: Target, is_exported: Bool, fact: Size }

// `parents` and `wildcards` have an item for each scope. Among equally short routes, the search
// takes the one whose links come first in these lists.
pub data Index {
  parents: List<Parent?>,
  wildcards: List<List<Link>>,
  bindings: Map<Place, List<Link>>,
  name_count: Size,
}
  where wildcards.size == parents.size
    and parents.all(parent => if parent is some(outer) { outer.scope < parents.size } else { true })
    and wildcards.all(links => links.all(link => link.is_within(parents.size, name_count)))
    and bindings.all((_, links) => links.all(link => link.is_within(parents.size, name_count)))

fn Link.is_within(self, scope_count: Size, name_count: Size) -> Bool {
  match @target {
    :declaration(_) => true
    :import_all(scope) => scope < scope_count
    :import_name(scope, name) => scope < scope_count and name < name_count
  }
}

pub fn Index.new(facts: [NumberedFact], scope_count: Size, name_count: Size) -> Index
    fails NestingError {
  proved require every fact in facts { fact.is_within(scope_count, name_count) }

  Index {
    parents: parents_of(facts, scope_count),
    wildcards: wildcards_of(facts, scope_count),
    bindings: bindings_of(facts),
    name_count,
  }
}

fn wildcards_of(facts: [NumberedFact], scope_count: Size) -> List<List<Link>> {
  var wildcards = List.filled(scope_count, List<Link>())
  for number, fact in facts {
    :import_all(scope, source, is_exported) = fact else continue
    wildcards[scope].push(Link { target: :import_all(source), is_exported, fact: number })
  }

  for edit links in wildcards { sort_links(edit links) }
  wildcards
}

fn bindings_of(facts: [NumberedFact]) -> Map<Place, List<Link>> {
  var bindings = Map<Place, List<Link>>()
  for number, fact in facts {
    (at, target, is_exported): (Place, Target, Bool) = match fact {
      :declaration(at, declaration, is_exported) => (at, :declaration(declaration), is_exported)
      :import_name(at, source, name, is_exported) => (at, :import_name(source, name), is_exported)
      :nesting(_, _) | :import_all(_, _, _) => continue
    }

    bindings.get_or_insert(at, []).push(Link { target, is_exported, fact: number })
  }

  for _, edit links in bindings { sort_links(edit links) }
  bindings
}

// Without this, the order of the facts would choose between two equally short routes or clues.
fn sort_links(edit links: List<Link>) { links.sort_by(link_key) }

fn link_key(link: Link) -> (Int, Size, Size, Bool) {
  match link.target {
    :declaration(declaration) => (0, declaration, 0, link.is_exported)
    :import_all(scope) => (1, scope, 0, link.is_exported)
    :import_name(scope, name) => (2, scope, name, link.is_exported)
  }
}
