fn entry(number: Size, build: Build, state: State) -> Entry {
  Entry { id: [number], kind: 0, started_by: 0, build, state }
}

fn census_of(held: [List<Entry>]) -> Census {
  tallies = held.map(entries => Frozen.of(Tally.of(entries, 0s)))
  Census { edition: 1, ended_at: 0s, current: 2, tallies }
}

test "each workflow is counted under its own build" {
  a = entry(1, 0, :due)
  b = entry(2, 2, :asleep(1h))
  c = entry(3, 0, :starting)
  census = census_of([[a, b], [], [c]])
  expect census.by_build() == [[a, c], [], [b]]
  expect census.mentions(0) and not census.mentions(1) and census.mentions(2)
}

test "a workflow in two tallies is counted once, as its owner has it" {
  sent = entry(1, 0, :starting)
  owned = entry(1, 1, :asleep(1h))
  census = if each(true, false) {
    census_of([[sent], [owned]])
  } else {
    census_of([[owned], [sent]])
  }

  expect census.by_build() == [[], [owned], []]
  expect census.mentions(0)  // The sender may send that start again.
}
