#!/bin/sh
# Adds the package to a new program, and releases README.md's example there, as it stands and with
# other types and orders. Some proof lines pass here and yet break an importer's release, as
# `must not panic` in scopegraph.stet does.
set -eu

package=$PWD
work=$(mktemp -d)
trap 'rm -rf "$work"' EXIT
cd "$work"

stet new . tool empty
stet add "$package" lang/scopegraph > added.txt 2>&1 || { cat added.txt; exit 1; }
if grep 'may not terminate' added.txt; then exit 1; fi

# Prints README.md's example, with the edits that these arguments of sed's make.
example() {
  sed -n '/^```stet$/,/^```$/p' "$package/README.md" | sed -e '/^```/d' "$@"
}

# Releases the program that it reads. A release that proves any of the package's claims does so for
# the program's own types and orders, and for some of those it will fail. So it has to prove none.
release() {
  cat > src/main.stet
  stet release
  grep 'not proved here, because they all belong to packages' out/main.report \
    || { echo "the release had to prove the package's claims"; exit 1; }
  test "$(out/main)" = '314 in math, by [out to app, through prelude.*, through math.*]'
}

example | release

# Names are positions in a list, so their order can panic.
release <<END
$(example -e 's/Text, Text, Text, Int/Text, Text, Int, Int/' -e 's/"pi"/0/' -e 's/"std"/1/' \
  -e 's/name: ascending/name: by_text(_, _, ["pi", "std"])/')

fn by_text(a: Int, b: Int, names: List<Text>) -> Bool { names[a] < names[b] }
END

# A declaration holds a function.
release <<END
$(example -e 's/Text, Text, Text, Int/Text, Text, Text, Decl/' -e 's/314/built_in(314)/' \
  -e 's/\([ (]\)1,/\1built_in(1),/' -e 's/declaration: ascending/declaration: by_id/' \
  -e 's/\.declaration/.declaration.id/')

data Decl { id: Int, run: fn(Int) -> Int }

fn unchanged(n: Int) -> Int { n }
fn built_in(id: Int) -> Decl { Decl { id, run: unchanged } }
fn by_id(a: Decl, b: Decl) -> Bool { a.id < b.id }
END

# The order of names calls code that isn't proved to return.
release <<END
import unicode
$(example -e 's/name: ascending/name: by_key/')

fn by_key(a: Text, b: Text) -> Bool { unicode.name_key(a) < unicode.name_key(b) }
END

# README.md says that a program with a claim of its own can be released if it gives plain types.
cat > src/main.stet <<END
$(example)

pub fn doubled(n: u8) -> Int {
  claim result >= n

  Int(n) * 2
}
END
stet release
