// Resolves over large and hostile graphs, checks the answers, and prints how long each took.

import random
import scopegraph { BuildError, Reference, Visibility }
import ./numbers { Finished, at, declare_module, new_builder, path, root }

const size = 200_000

// Every level imports the same long ring, which mustn't be searched again for each.
fn deep_nesting_over_a_ring() -> Bool {
  var builder = new_builder()
  for i in 0..size {
    builder.nest(i, i + 1)
    builder.import_all(i, -1, :private)
    builder.import_all(-1 - i, -1 - (i + 1) % size, :exported)
  }

  builder.declare(size, 0, 0, 7, :private)
  builder.build().resolve(at(0, 0)) is :defined(found) and found.route.size == size
}

fn ring_of_renames() -> Bool {
  var builder = new_builder()
  for i in 0..size {
    builder.import_name(i % 2, 0, i, (i + 1) % 2, (i + 1) % size, :exported)
  }

  builder.build().resolve(at(0, 0)) is :unbound(clues) and clues.size == size
}

// There are more than 499! cycle-free routes.
fn everything_imports_everything() -> Bool {
  var builder = new_builder()
  for scope in 0..501 {
    for source in 0..501 { builder.import_all(scope, source, :exported) }
  }

  builder.declare(500, 0, 0, 7, :exported)
  builder.build().resolve(at(0, 0)) is :defined(found) and found.route == [:import_all(500)]
}

fn many_rivals() -> Bool {
  var builder = new_builder()
  for i in 1..=size {
    builder.import_all(0, i, :private)
    builder.declare(i, 0, 0, i, :exported)
  }

  builder.build().resolve(at(0, 0)) is :ambiguous(rivals) and rivals.size == size
}

// Each file of a package says again what the package imports and what its header declares. If a
// reference paid for those repeats, resolving one in each file would take minutes.
fn repeated_calls() -> Finished {
  var builder = new_builder()
  for file in 0..size {
    builder.nest(file, -1)
    builder.import_all(-1, -2, :private)
    builder.import_name(-2, 0, 0, -3, 0, :exported)
    builder.declare(-3, 0, 0, 7, :exported)
  }

  builder.build()
}

fn every_file_resolves(graph: Finished) -> Bool {
  for file in 0..size {
    :defined(found) = graph.resolve(at(file, 0)) else return false
    if found.declaration != 7 { return false }
  }

  true
}

// 10,000 modules of 20 functions each. A module imports five others and a prelude of ten, and each
// function uses a local, a neighbor, an import, a name from the prelude and an unbound name.
fn ordinary_program() -> Bool {
  modules = 10_000
  var builder = new_builder(), references = List<Reference<Int, Int, Int>>()
  for library in 0..10 { builder.import_all(-1, library, :exported) }
  for file in 0..modules {
    builder.import_all(file, -1, :private)
    for step in 1..=5 { builder.import_all(file, (file + step) % modules, :private) }
    for item in 0..20 {
      name = file * 20 + item
      body = modules + name
      builder.declare(file, 0, name, name, :exported)
      builder.nest(body, file)
      builder.declare(body, 0, -1, -1 - name, :private)
      for used in [-1, name, (name + 20) % (modules * 20), item, -2] {
        references.push(at(body, used))
      }
    }
  }

  answers = builder.build().resolve_all(references)
  answers.count(answer => answer is :defined(_)) == 800_000
    and answers.count(answer => answer is :unbound(_)) == 200_000
}

// 100 packages of 100 modules. Each module declares ten names, and imports ten others by their
// paths, which start in `path_start` if there is one.
fn packages_by_path(path_start: Int?) -> Bool {
  var builder = new_builder()
  for package in 10_000..10_100 { declare_module(edit builder, root, package) }
  for file in 0..10_000 {
    declare_module(edit builder, 10_000 + file / 100, file)
    builder.nest(file, root)
    for item in 0..10 {
      name = 100_000 + file * 10 + item
      other = (file + 1 + item * 997) % 10_000
      builder.declare(file, 0, name, name, :exported)
      builder.import_all_by_path(file, path([10_000 + other / 100, other]), :private, path_start)
    }
  }

  graph = builder.build()
  graph.faulty_imports().is_empty()
    and graph.resolve(at(0, 100_010)) is :defined(found)
    and found.route == [:import_all(1)]
}

// Each import's path is the name that the one before brings in, and both the calls and the order of
// the names have the last first. With `has_rival`, the first path turns out to be ambiguous once
// the chain has been followed, and its rival leads down a second chain.
fn chain_of_paths(length: Int, has_rival: Bool) -> Bool {
  var builder = new_builder()
  (main, next) = (-2, -3)
  builder.nest(main, root)
  declare_module(edit builder, root, length)
  for name in 0..length {
    builder.import_name_by_path(main, 0, name, path([name + 1]), next, :private)
    for body in [name, 2 * length + name] {
      builder.declare(body + 1, 0, next, body, :exported)
      builder.own(body, body)
    }
  }

  if has_rival {
    builder.import_all_by_path(main, path([0]), :private)
    builder.declare(0, 0, length, 3 * length, :exported)
    builder.own(3 * length, 3 * length)
  }

  graph = builder.build()
  faulty = graph.faulty_imports().size
  match graph.resolve(at(main, 0)) {
    :defined(found) => not has_rival and found.declaration == 0 and faulty == 0
    :ambiguous(rivals) => has_rival and rivals.size == 2 and faulty == length + 1
    :unbound(_) => false
  }
}

// Each file's path starts in the next file, and needs the re-export there, which is given later.
fn chain_of_starts(length: Int) -> Bool {
  var builder = new_builder()
  for file in 0..length {
    builder.import_all_by_path(file, path([0]), :exported, start: file + 1)
    body = length + 1 + file
    builder.declare(body + 1, 0, 0, body, :exported)
    builder.own(body, body)
  }

  builder.import_all(length, 2 * length + 1, :exported)
  graph = builder.build()
  graph.faulty_imports().is_empty()
    and graph.resolve(at(1, 0)) is :defined(found)
    and found.route == [:import_all(length + 2)]
}

// Each scope is inside the last, and its path starts halfway down, at a private module. Only the
// inner half may use that, and none should pay for how far off it is.
fn deep_importers() -> Bool {
  var builder = new_builder()
  builder.declare(size / 2, 0, 0, 0, :private)
  builder.own(0, -2)
  for scope in 0..size {
    builder.nest(scope, scope - 1)
    builder.import_all_by_path(scope, path([0]), :private, start: size / 2)
  }

  listed = builder.build().faulty_imports()
  listed.size == size / 2
    and listed.all(faulty => faulty.call is :import_all_by_path(scope, _, _) and scope < size / 2)
}

fn one_name_from_unbound_paths() -> Bool {
  var builder = new_builder()
  for name in 1..=100_000 {
    builder.import_name_by_path(0, 0, 0, path([name]), 0, :private)
  }

  builder.build().resolve(at(0, 0)) is :unbound(clues) and clues.size == 100_000
}

type Broken = direct | by_path | by_unbound_path | both_ways

const source_count = 100_000

// A scope imports one name from each of many sources that lack it. Each is imported in this way, or
// with none, in one that's drawn for it. The name is also the first part of one import's path, and
// what another imports. Returns the graph and its number of imports, which are all faulty.
fn one_name_from_many(way: Broken?, visibility: Visibility) -> (Finished, Int) {
  var builder = new_builder(), rng = random.new(1), given = 0
  for source in 1..=source_count {
    declare_module(edit builder, root, source)
    drawn = way else Broken.all[rng.below(Broken.all.size)]
    if drawn is :direct | :both_ways {
      builder.import_name(0, 0, 0, source, 0, if drawn is :direct { visibility } else { :exported })
    }

    if drawn is not :direct {
      builder.import_name_by_path(
        0,
        0,
        0,
        path([if drawn is :by_unbound_path { -source } else { source }]),
        0,
        visibility,
        start: root,
      )
    }

    given += if drawn is :both_ways { 2 } else { 1 }
  }

  builder.import_all_by_path(0, path([0]), :private)
  builder.import_name(-2, 0, 0, 0, 0, :private)
  (builder.build(), given + 2)
}

// Looks that name up from inside, from outside, and for the list.
fn every_import_is_reported(graph: Finished, import_count: Int) -> Bool {
  graph.resolve(at(0, 0)) is :unbound(clues)
    and clues.size == source_count
    and graph.resolve_export(at(0, 0)) is :unbound(_)
    and graph.faulty_imports().size == import_count
}

// Runs a check and prints how it went. Returns whether it was right, and within any limit.
fn timed(title: Str, run: fn() -> Bool fails BuildError<Int>, limit: Duration? = none) -> Bool {
  start = Clock.monotonic()
  is_right = run()
  took = Clock.monotonic() - start
  is_quick = limit is not some(most) or took < most
  verdict = if not is_right { "WRONG" } else if is_quick { "right" } else { "TOO SLOW" }
  Console.print("{title}: {verdict} in {took}")
  is_right and is_quick
}

fn main() -> u8 {
  repeats = repeated_calls()
  var results: List<Bool> = [
    timed("repeated calls", () => every_file_resolves(repeats), 10s),
    timed("deep nesting over a ring", deep_nesting_over_a_ring),
    timed("a ring of renames", ring_of_renames),
    timed("everything imports everything", everything_imports_everything),
    timed("many rivals", many_rivals),
    timed("an ordinary program", ordinary_program),
    timed("packages that import by path", () => packages_by_path(none), 10s),
    timed("the same, starting in the root", () => packages_by_path(root), 10s),
    timed("a chain of 1,000 paths", () => chain_of_paths(1000, has_rival: false), 10s),
    timed("a chain of 50,000 paths", () => chain_of_paths(50_000, has_rival: false), 10s),
    timed("the same chain, made ambiguous", () => chain_of_paths(50_000, has_rival: true), 10s),
    timed("a chain of 50,000 starts", () => chain_of_starts(50_000), 10s),
    timed("importers nested 200,000 deep", deep_importers, 10s),
    timed("one name from 100,000 unbound paths", one_name_from_unbound_paths, 3s),
  ]

  for way in Broken.all.map(way => some(way)) + [none] {
    for visibility in Visibility.all {
      title = "one name from many, {visibility.name}, {way?.name else "mixed"}"
      (graph, import_count) = one_name_from_many(way, visibility)
      results.push(timed(title, () => every_import_is_reported(graph, import_count), 3s))
    }
  }

  if results.has(false) { 1 } else { 0 }
}
