// What a user relies on in a graph with paths, worded without the rules for following them.

import scopegraph { NamePath, Part }
import ./calls { Finished, build, is_within, shuffled_with_repeats }
import ./helpers { Space, ignoring_case, word_orders }
import ./worlds { drawn_calls, drawn_paths, every_reference, names, scopes }

// All that a graph says, with its routes and the order of its clues and faults.
fn report(graph: Finished, seed: Int) -> List<Text> {
  var lines = List<Text>()
  for at in every_reference() { lines.push("{graph.resolve(at)} {graph.resolve_export(at)}") }
  for path in drawn_paths(seed) {
    for scope in scopes { lines.push("{graph.resolve_path(scope, path)}") }
  }

  for faulty in graph.faulty_imports() {
    lines.push("{faulty}")
    if faulty.fault is :bad_path(stop) { lines.push("{stop.definitions} {stop.reason}") }
  }

  lines
}

test "order and repeats change no answer, and not the list" {
  seed = each(0..500)
  calls = drawn_calls(seed, has_starts: each(false, true))
  (graph, other) = (build(calls), build(shuffled_with_repeats(calls, u64(seed))))
  expect report(other, seed) == report(graph, seed)
  expect other.faulty_imports() == graph.faulty_imports()
}

test "a repeat that's spelled differently is still a repeat" {
  (seed, has_starts) = (each(0..300), each(false, true))
  calls = drawn_calls(seed, has_starts)
  both = calls + drawn_calls(seed, has_starts, is_shouted: true)
  mixed = build(shuffled_with_repeats(both, u64(seed)), word_orders(ignoring_case))
  expect report(mixed, seed).map(line => line.lower_ascii())
    == report(build(calls), seed).map(line => line.lower_ascii())
}

test "naming the importing scope as the start, however it's spelled, is the same as naming none" {
  seed = each(0..300)
  calls = drawn_calls(seed, has_starts: each(false, true))
  named = calls.map(call => {
    is_unnamed = call == call.starting_in(none)
    if is_unnamed { call.starting_in(call.scope().upper_ascii()) } else { call }
  })

  (graph, other) = (build(calls), build(each(named, calls + named), word_orders(ignoring_case)))
  expect report(other, seed) == report(graph, seed)
  expect other.faulty_imports() == graph.faulty_imports()
}

test "no import by path reaches a private declaration" {
  calls = drawn_calls(each(0..500), has_starts: each(false, true))
  graph = build(calls)
  for at in every_reference() {
    :defined(found) = graph.resolve(at) else continue
    if found.route.all(step => step is :parent(_)) { continue }
    expect calls.any(call => {
      call is :declare(scope, _, _, decl, :exported)
        and scope == found.scope
        and decl == found.declaration
    })
  }
}

// One scope has a module that it keeps private, in any of the ways that it can. Nothing inside that
// scope has a path, so nothing there passes on what's in the module.
test "what a scope keeps private is never reached from outside it, wherever a path starts" {
  seed = each(0..400)
  (keeper, name) = (scopes[seed % scopes.size], names[seed % names.size])
  drawn = drawn_calls(seed, has_starts: true)
  var calls = drawn.filter(call => {
    not (call.may_be_faulty() and is_within(drawn, call.scope(), keeper))
  })

  calls.push(:own(100, "vault"))
  for kept in names { calls.push(:declare("vault", :values, kept, 101, :exported)) }
  calls.push(:declare("store", :values, name, 100, :exported))
  calls.push(:declare("lobby", :values, "store", 102, :exported))
  calls.push(:own(102, "store"))
  store: NamePath<Space, Text> = [Part { namespace: :values, name: "store" }]
  calls.push(match each(0..5) {
    0 => :declare(keeper, :values, name, 100, :private)
    1 => :import_all(keeper, "store", :private)
    2 => :import_name(keeper, :values, name, "store", name, :private)
    3 => :import_all_by_path(keeper, store, :private, "lobby")
    else => :import_name_by_path(keeper, :values, name, store, name, :private, "lobby")
  })

  graph = build(calls)
  expect not report(graph, seed).any(line => line.contains("through vault"))
  expect not graph.faulty_imports()
    .any(faulty => "{faulty.fault}".contains("100") or "{faulty.fault}".contains("vault"))
}

test "a clue about a broken import names one that the list explains" {
  calls = drawn_calls(each(0..500), has_starts: each(false, true))
  graph = build(calls)
  for at in every_reference() {
    :unbound(clues) = graph.resolve(at) else continue
    for clue in clues {
      :broken_import(scope, name, _, _) | :no_source(scope, name, _, _) = clue else continue
      expect graph.faulty_imports().any(faulty => {
        faulty.call is :import_name(from, _, bound, _, _, _)
            | :import_name_by_path(from, _, bound, _, _, _)
          and from == scope
          and bound == name
      })
    }
  }
}

// Mostly `<`, but with a few verdicts turned around.
fn erratic(a: Text, b: Text, seed: Int) -> Bool {
  a != b and (a < b) == ((Int(a[0]) * 31 + Int(b[0]) * 17 + seed) % 23 > 0)
}

test "orders that contradict themselves never make a path crash" {
  seed = each(0..500)
  graph = build(
    drawn_calls(seed, has_starts: each(false, true)),
    word_orders(erratic(_, _, seed)),
  ) catch _ {
    return
  }

  expect report(graph, seed).size >= every_reference().size
}
