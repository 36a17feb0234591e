// How soon an old build is removable once a storm has passed (rule 6).
import ../audit { Audit }
import ../catalog { Build }
import ../cluster { Cluster }
import ../runs { has_work }
import ../scenario
import ../simulation { Simulation }
import ./storms { calm, draw_five_builds }

// A census that's under way takes up to a tick to end, and the next begins an hour and up to a tick
// later. That closes the build, and one more a tick later frees it. The rest is for the messages.
const time_to_remove = 5m + 1h + 5m + 5m + 1m

// A router that hasn't heard of a newer build could still start work on this one.
fn is_in_use(cluster: Cluster, build: Build) -> Bool {
  has_work(cluster, build) or cluster.routers.any(router => router.ledger.catalog.current <= build)
}

test "a build is removable soon after its own last workflow has left, while others live on" (
  seed: Int,
) {
  set_time_limit(120s)
  var run = Simulation.new(scenario.parse(draw_five_builds(seed)), seed), audit = Audit.new()
  var last_used = List.filled(5, calm)
  while run.advance() is some(news) {
    audit.follow(run, news)
    for build, edit used in last_used {
      if is_in_use(run.cluster, build) { used = max(used, run.now) }
      expect run.cluster.registry.catalog.removable.has(build) or run.now <= used + time_to_remove
    }
  }

  // Only the lease is left, so it keeps one old build at most.
  expect run.cluster.routers.sum(router => router.ledger.workflows.size) == 1
  expect run.cluster.registry.catalog.removable.size >= 3
}
