// Helpers for the tests that play a scenario and look inside the simulation.
import ./catalog { Build }
import ./cluster { Cluster }
import ./scenario { Scenario }
import ./simulation { News, Simulation }
import ./workflow { Request }

// A scenario that has been played to its end, with the time of each item of news.
pub data Played { story: Scenario, run: Simulation, news: List<(Duration, News)> }

pub fn play(text: Str, seed: Int) -> Played {
  story = scenario.parse(text)
  var run = Simulation.new(story, seed), news = List<(Duration, News)>()
  while run.advance() is some(items) {
    for item in items { news.push((run.now, item)) }
  }

  Played { story, run, news }
}

// Whether a workflow or an unacknowledged start is on `build`.
pub fn has_work(cluster: Cluster, build: Build) -> Bool {
  cluster.routers.any(router => {
    router.ledger.workflows.any((_, owned) => owned.home == build)
      or router.ledger.starts.any((_, start) => start.build == build)
  })
}

// What the customers have asked for, and when. Request 1 is at position 0.
pub type RequestLog {
  pub readonly requests: List<Request> = [],
  pub readonly made_at: List<Duration> = [],
}

pub fn RequestLog.new() -> RequestLog { RequestLog {} }

// Looks at a simulation after each of its events, which makes one request at most.
pub fn RequestLog.follow(edit self, run: Simulation) {
  customers = run.cluster.customers
  if customers.requested == @requests.size { return }
  @requests.push(customers.waiting[customers.requested].request)
  @made_at.push(run.now)
}
