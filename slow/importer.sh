#!/bin/sh
# Proves and runs the README's example in a program that imports the package, since a proof that
# passes here can still fail there. Run it from the project's top. It takes several minutes.
set -eu

package=$PWD
work=$(mktemp -d)
trap 'rm -rf "$work"' EXIT

# Proves the program on standard input, and expects this output from it. Each gets a new project,
# since `stet prove` only searches briefly after an edit that changes no claim.
check_program() {
  program=$(cat)
  cd "$(mktemp -d "$work/XXXXXX")"
  stet new solver tool empty
  cd solver
  stet add "$package" crew/pairings
  printf '%s\n' "$program" > src/main.stet
  stet prove
  test "$(stet run)" = "$1"
}

# Prints the README's block that is fenced with this word.
readme_block() {
  awk -v fence='```'"$1" '/^```/ { inside = $0 == fence; next } inside' "$package/README.md"
}

readme_block stet | check_program "$(readme_block text)"

# An importer only proves what it uses, so this makes the calls that the example leaves out.
check_program "[0] 18 2
[0] [] [1] 2
[0] 150" <<'END'
import crew/pairings { Pool }

fn main() {
  var pool = Pool.new(4)
  _ = pool.add(2051.5, [0, 1])
  _ = pool.add(4310.0, [0, 2, 3])

  duals = [1000.0, 1051.75, 1200.0, 1500.0]
  screening = pool.screen(duals)
  Console.print("{screening.ids} {screening.storage_bytes} {screening.largest_gap}")

  taken = pool.remove_ids(screening.ids)
  canceled = pool.remove_by_flights([1])
  too_dear = pool.purge(duals, 300.0)
  Console.print("{taken} {canceled} {too_dear} {pool.next_id()}")

  var in_cents = Pool.with_cost_unit(4, 100.0)
  _ = in_cents.add(205_150.0, [0, 1])
  Console.print("{in_cents.screen([100_000.0, 105_175.0, 0.0, 0.0]).ids} {in_cents.largest_gap}")
}
END
