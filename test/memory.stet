// Builds graphs that miss a dependency, and checks that the whole run stays small.

import random
import unix { Process }
import ./numbers { Numbers, declare_module, new_builder, path, root }

const max_megabytes = 50

const ext = -2
const std = 1_000_000

// `root` is nested in `ext`, and declares the modules.
fn with_modules(count: Int) -> Numbers {
  var builder = new_builder()
  builder.nest(root, ext)
  for number in 0..count {
    declare_module(edit builder, root, number)
    builder.nest(number, root)
  }

  builder
}

// `root` re-exports every module, and each imports five names from `std`, which nothing declares.
fn missing_dependency() -> Bool {
  var builder = with_modules(4000)
  for number in 0..4000 {
    builder.import_all_by_path(root, path([number]), :exported)
    for name in std + 1..=std + 5 {
      builder.import_name_by_path(number, 0, name, path([std]), name, :private)
    }
  }

  listed = builder.build().faulty_imports()
  listed.size == 20_000 and listed.all(faulty => {
    faulty.fault is :bad_path(stop) and stop.part == 1 and stop.reason is :unbound(_)
  })
}

type Reach = hub | web | chain
type Mistake = one_name | many_names | wildcard | last_part | behind_bindings

// Every path can reach most of the graph, and five in each module are unbound. Their entries have
// no clues, so the list is as small as the graph.
fn drawn_mistakes(reach: Reach, mistake: Mistake) -> Bool {
  count = 600
  var builder = with_modules(count), rng = random.new(u64(Int(reach) * 10 + Int(mistake)))
  declare_module(edit builder, ext, std)
  for number in 0..count {
    match reach {
      :hub => builder.import_all_by_path(root, path([number]), :exported)
      :web => for _ in 0..5 {
        builder.import_all_by_path(number, path([rng.below(count)]), :exported)
      }
      :chain => builder.import_all(number, (number + 1) % count, :exported)
    }

    for item in 0..5 {
      name = std + 1 + number * 5 + item
      start = if rng.below(2) == 0 { number } else { rng.below(count) }
      match mistake {
        :one_name => builder.import_name_by_path(number, 0, name, path([-1]), name, :private, start)
        :many_names =>
          builder.import_name_by_path(number, 0, name, path([-name]), name, :exported, start)
        :wildcard => builder.import_all_by_path(number, path([-name]), :exported, start)
        :last_part => builder.import_all_by_path(number, path([std, name]), :exported, start)
        :behind_bindings if item > 0 =>
          builder.import_all_by_path(number, path([std, name]), :private, start: root)
        :behind_bindings => builder.import_name_by_path(number, 0, std, path([-1]), std, :exported)
      }
    }
  }

  builder.build().faulty_imports().size == 5 * count
}

// The peak is the process's, so the first graph that's reported as too large is the one at fault.
fn check(title: Str, is_right: Bool) -> Bool {
  :ok(_, _, peak) = Process.resource_usage() else panic("the system doesn't say what's in use")
  is_small = peak <= max_megabytes << 20
  verdict = if not is_right { "WRONG" } else if is_small { "right" } else { "TOO LARGE" }
  Console.print("{title}: {verdict} in {peak >> 20} MB")
  is_right and is_small
}

fn main() -> u8 {
  if not check("a missing dependency", missing_dependency()) { return 1 }
  for reach in Reach.all {
    for mistake in Mistake.all {
      if not check("{mistake.name} in a {reach.name}", drawn_mistakes(reach, mistake)) { return 1 }
    }
  }

  0
}
