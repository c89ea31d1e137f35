// Describes a graph as a list of calls, so that a test can reorder them, change them, and ask what
// they said.

import random
import scopegraph { Builder, FaultyImport, Graph, NamePath, Orders, Reference, Visibility }
import ./helpers { Space, word_orders }

pub type Finished = Graph<Text, Space, Text, Int>

// A call on a Builder, with its arguments.
pub type Call =
  | nest(Text, Text)
  | own(Int, Text)
  | declare(Text, Space, Text, Int, Visibility)
  | import_all(Text, Text, Visibility)
  | import_name(Text, Space, Text, Text, Text, Visibility)
  | import_all_by_path(Text, NamePath<Space, Text>, Visibility, start: Text?)
  | import_name_by_path(Text, Space, Text, NamePath<Space, Text>, Text, Visibility, start: Text?)

// The scope that the call is about, which for an import is the importing one.
pub fn Call.scope(self) -> Text {
  match self {
    :nest(scope, _)
      | :own(_, scope)
      | :declare(scope, _, _, _, _)
      | :import_all(scope, _, _)
      | :import_name(scope, _, _, _, _, _)
      | :import_all_by_path(scope, _, _, _)
      | :import_name_by_path(scope, _, _, _, _, _, _) => scope
  }
}

pub fn Call.path(self) -> NamePath<Space, Text>? {
  match self {
    :import_all_by_path(_, path, _, _) | :import_name_by_path(_, _, _, path, _, _, _) => path
    else => none
  }
}

// A direct wildcard is the one import that's never listed.
pub fn Call.may_be_faulty(self) -> Bool {
  self is :import_name(_, _, _, _, _, _) or @path() is not none
}

// Where an import's path starts, whether or not the call names a start.
pub fn Call.start(self) -> Text {
  match self {
    :import_all_by_path(_, _, _, some(start))
      | :import_name_by_path(_, _, _, _, _, _, some(start)) => start
    else => @scope()
  }
}

// A call that has no path stays as it is.
pub fn Call.starting_in(self, start: Text?) -> Call {
  match self {
    :import_all_by_path(at, path, shown, _) => :import_all_by_path(at, path, shown, start)
    :import_name_by_path(at, space, name, path, other, shown, _) =>
      :import_name_by_path(at, space, name, path, other, shown, start)
    else => self
  }
}

pub fn Call.as_exported(self) -> Call {
  match self {
    :declare(at, space, name, decl, _) => :declare(at, space, name, decl, :exported)
    :import_all(at, source, _) => :import_all(at, source, :exported)
    :import_name(at, space, name, source, other, _) =>
      :import_name(at, space, name, source, other, :exported)
    :import_all_by_path(at, path, _, start) => :import_all_by_path(at, path, :exported, start)
    :import_name_by_path(at, space, name, path, other, _, start) =>
      :import_name_by_path(at, space, name, path, other, :exported, start)
    :nest(_, _) | :own(_, _) => self
  }
}

// Whether the call declares that name there, or imports it by name.
pub fn Call.binds(self, at: Reference<Text, Space, Text>) -> Bool {
  self is :declare(scope, namespace, name, _, _)
      | :import_name(scope, namespace, name, _, _, _)
      | :import_name_by_path(scope, namespace, name, _, _, _, _)
    and scope == at.scope
    and namespace == at.namespace
    and name == at.name
}

// The call that an entry of the list reports.
pub fn call_of(faulty: FaultyImport<Text, Space, Text, Int>) -> Call {
  match faulty.call {
    :import_name(at, space, name, source, other, shown) => {
      expect faulty.start is none
      :import_name(at, space, name, source, other, shown)
    }
    :import_all_by_path(at, path, shown) => :import_all_by_path(at, path, shown, faulty.start)
    :import_name_by_path(at, space, name, path, other, shown) =>
      :import_name_by_path(at, space, name, path, other, shown, faulty.start)
  }
}

// A list that `build` would refuse may give a scope several.
pub fn parents(calls: [Call], scope: Str) -> List<Text> {
  var found = List<Text>()
  for call in calls {
    if call is :nest(inner, outer) and inner == scope { found.push_unique(outer) }
  }

  found
}

// Whether `inner` is `outer`, or is nested in it at any depth. The nesting may loop.
pub fn is_within(calls: [Call], inner: Str, outer: Str) -> Bool {
  var around: List<Text> = [inner], done = 0
  while done < around.size {
    for parent in parents(calls, around[done]) { around.push_unique(parent) }
    done += 1
  }

  around.has(outer)
}

pub fn build(
  calls: [Call],
  take orders: Orders<Text, Space, Text, Int> = word_orders(),
) -> Finished {
  var builder = Builder<Text, Space, Text, Int>.new(orders)
  for call in calls {
    match call {
      :nest(inner, outer) => builder.nest(inner, outer)
      :own(decl, scope) => builder.own(decl, scope)
      :declare(scope, space, name, decl, shown) => builder.declare(scope, space, name, decl, shown)
      :import_all(scope, source, shown) => builder.import_all(scope, source, shown)
      :import_name(scope, space, name, source, other, shown) =>
        builder.import_name(scope, space, name, source, other, shown)
      :import_all_by_path(scope, path, shown, start) =>
        builder.import_all_by_path(scope, path, shown, start)
      :import_name_by_path(scope, space, name, path, other, shown, start) =>
        builder.import_name_by_path(scope, space, name, path, other, shown, start)
    }
  }

  builder.build()
}

pub fn shuffled_with_repeats(calls: [Call], seed: u64) -> List<Call> {
  var rng = random.new(seed), mixed = calls + calls.filter(_ => rng.below(2) == 0)
  rng.shuffle(edit mixed)
  mixed
}
