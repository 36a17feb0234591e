// Builds 0 to 3, and a declaration for each (build, author).
fn four_builds(pairs: [(Build, Build)]) -> Catalog {
  var catalog = Catalog.new()
  for _ in 0..3 { catalog.deploy() }
  for (build, author) in pairs { catalog.declare(Declaration { build, author }) }
  catalog
}

test "with nothing declared, a build continues only its own work" {
  catalog = four_builds([])
  expect catalog.can_continue(1, [1]) and not catalog.can_continue(2, [1])
  expect catalog.best_home(1, [1]) == 1
}

test "a declaration goes one way, and doesn't chain" {
  catalog = four_builds([(1, 0), (2, 1)])
  expect catalog.can_continue(1, [0])
  expect not catalog.can_continue(0, [1]) and not catalog.can_continue(2, [0])
  expect catalog.best_home(0, [0]) == 1
}

test "a build has to continue every build that has run a step" {
  catalog = four_builds([(1, 0), (2, 0), (2, 1), (3, 0)])
  expect catalog.best_home(0, [0]) == 3
  expect catalog.best_home(1, [0, 1]) == 2
}

test "no workflow moves to a closed build, but one that's there may stay" {
  var catalog = four_builds([(1, 0), (2, 0)])
  catalog.close(2)
  expect catalog.best_home(0, [0]) == 1
  expect catalog.best_home(2, [0]) == 2
}

test "no workflow moves back to an older build" {
  expect four_builds([(0, 2)]).best_home(2, [2]) == 2
}
