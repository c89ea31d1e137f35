// Decides what's private to a search as it goes out from its start, a scope at a time. A reference
// may use what's private in every scope on that way. An import's path may only once it has come to
// the importing scope, or to one that the importing scope is nested in.

must not panic

import ./ancestry { agree_from }
import ./facts { Importer, NumberedFact }
import ./index { Index }
import ./nesting { encloses, nesting_goes_on, nesting_starts_at_parent }
import ./rules { is_open_to }

// What a search may use of one scope on its way out.
pub type Access =
  | everything  // So it is in each scope further out, too.
  // From here on out, `stand_in` is nested in just the scopes that the importer is. It saves
  // climbing all the way from the importer at each step.
  | exports_only(stand_in: Size)

pub spec fn Access.holds_at(self, facts: [NumberedFact], importer: Importer?, scope: Size) -> Bool {
  match self {
    :everything => is_open_to(facts, importer, scope)
    :exports_only(stand_in) => importer is some(known)
      and not is_open_to(facts, importer, scope)
      and agree_from(facts, stand_in, known.scope, scope)
  }
}

pub fn Access.at_start(index: Index, importer: Importer?, start: Size) -> Access {
  claim result.holds_at(index.facts, importer, start)

  if importer is some(known) { access_from(index, known.scope, start) } else { :everything }
}

// Returns the access to the parent of the scope that this is for.
pub fn Access.further_out(self, index: Index, parent: Size) -> Access {
  match self {
    :everything => :everything
    :exports_only(stand_in) => access_from(index, stand_in, parent)
  }
}

fn access_from(index: Index, inner: Size, scope: Size) -> Access {
  level = index.climb(inner, scope)
  if level == scope { :everything } else { :exports_only(level) }
}

pub proof fn access_holds_further_out(
  index: Index,
  importer: Importer?,
  access: Access,
  scope: Size,
  parent: Size,
) {
  require access.holds_at(index.facts, importer, scope) and index.facts.has(:nesting(scope, parent))

  claim access.further_out(index, parent).holds_at(index.facts, importer, parent)

  nesting_goes_on(index.facts, scope, parent)
  prove every outer: Size {
    if encloses(index.facts, outer, parent) { encloses(index.facts, outer, scope) }
  } by {
    nesting_starts_at_parent(index.facts, index.parents, scope, outer)
  }
}
