// Compares the package with the rules as README.md words them: list every cycle-free route, and
// discard the shadowed ones. This takes exponential time, and shares no code with the package.

import scopegraph { Answer, Clue, Definition, Reference, Step, Visibility }
import ./calls { Call, build }
import ./helpers { Space }
import ./worlds { Pick, every_reference, picked_calls, tangled_calls, well_nested }

data Route {
  namespace: Space,
  stops: List<(Text, Text)>,  // Each scope that it's been to, and the name that it sought there.
  steps: List<Step<Text, Text>> = [],
  is_inside: Bool,
  is_shadowed: Bool = false,
}

fn Route.end(self) -> (Text, Text) { @stops[@stops.size - 1] }
fn Route.can_use(self, shown: Visibility) -> Bool { @is_inside or shown is :exported }
fn Route.parent_steps(self) -> Int { @steps.count(step => step is :parent(_)) }
fn Route.distance(self) -> (Int, Int) { (@parent_steps(), @steps.size) }

fn Route.ends_at(self, binding: Call) -> Bool {
  (scope, name) = @end()
  binding.binds(Reference { scope, namespace: @namespace, name })
}

// Lists a route and all that continue it, shadowed or not.
fn all_routes(calls: [Call], route: Route) -> List<Route> {
  (scope, name) = route.end()
  is_bound = calls.any(call => route.ends_at(call))
  var routes: List<Route> = [route]
  for call in calls {
    (step, stop): (Step<Text, Text>, (Text, Text)) = match call {
      :nest(inner, outer) if inner == scope and route.is_inside => (:parent(outer), (outer, name))
      :import_all(at, source, shown) if at == scope and route.can_use(shown) => {
        (:import_all(source), (source, name))
      }
      :import_name(_, _, _, source, other, shown)
          if route.ends_at(call) and route.can_use(shown) => {
        (:import_name(source, other), (source, other))
      }
      else => continue
    }

    if route.stops.has(stop) { continue }
    routes.append(all_routes(calls, Route {
      ..route,
      stops: route.stops + [stop],
      steps: route.steps + [step],
      is_inside: step is :parent(_),
      is_shadowed: route.is_shadowed or (is_bound and step is not :import_name(_, _)),
    }))
  }

  routes
}

// Puts the shortest route first, and then goes by the scopes and names on the way.
fn route_key(route: Route) -> (Int, List<(Text, Text)>) { (route.steps.size, route.stops) }

fn definitions(calls: [Call], unshadowed: [Route]) -> List<Definition<Text, Text, Int>> {
  var results = List<(Int, Route)>()
  for route in unshadowed {
    for call in calls {
      :declare(_, _, _, declaration, shown) = call else continue
      if route.ends_at(call) and route.can_use(shown) { results.push((declaration, route)) }
    }
  }

  innermost = results.map(((_, route)) => route.parent_steps()).min() else return []
  results.retain(((_, route)) => route.parent_steps() == innermost)
  results.sort_by(((declaration, route)) => (declaration, route_key(route)))
  results.dedup_by(((declaration, _)) => declaration)
  results.map(((declaration, route)) => {
    Definition { declaration, scope: route.end().0, route: route.steps }
  })
}

// The bindings that an unbound reference's routes end at, and how far the nearest route to each is:
// its steps to a parent, and then all of its steps.
fn clues(calls: [Call], unshadowed: [Route]) -> Map<Clue<Text, Text>, (Int, Int)> {
  var found = Map<Clue<Text, Text>, (Int, Int)>()
  for route in unshadowed.sorted_by(route => route.distance()) {
    (scope, name) = route.end()
    for call in calls.filter(call => route.ends_at(call)) {
      clue: Clue<Text, Text> = match call {
        :import_name(_, _, _, source, other, shown) if route.can_use(shown) => {
          :broken_import(scope, name, source, other)
        }
        _ if calls.has(call.as_exported()) => continue
        else => :not_exported(scope, name)
      }

      if not found.has(clue) { found[clue] = route.distance() }
    }
  }

  found
}

fn check(
  calls: [Call],
  at: Reference<Text, Space, Text>,
  is_inside: Bool,
  answer: Answer<Text, Text, Int>,
) {
  start = Route { namespace: at.namespace, stops: [(at.scope, at.name)], is_inside }
  unshadowed = all_routes(calls, start).filter(route => not route.is_shadowed)
  expected = definitions(calls, unshadowed)
  match answer {
    :defined(definition) => expect expected == [definition]
    :ambiguous(rivals) => expect expected == rivals and rivals.size >= 2
    :unbound(given) => {
      expect expected.is_empty()
      distances = clues(calls, unshadowed)
      expect Set.of(given) == Set.of(distances.keys()) and Set.of(given).size == given.size
      expect given.map(clue => distances[clue]).is_sorted()
    }
  }
}

fn check_every_reference(calls: [Call]) {
  graph = build(calls)

  // A repeated call would only multiply the model's routes.
  different = Set.of(calls).keys()
  for reference in every_reference() {
    check(different, reference, true, graph.resolve(reference))
    check(different, reference, false, graph.resolve_export(reference))
  }
}

test "answers, routes and clues agree with following every route" (picks: List<Pick>) {
  check_every_reference(well_nested(picked_calls(picks)))
}

test "they agree on graphs that are mostly imports" {
  check_every_reference(tangled_calls(each(0..1000)))
}
