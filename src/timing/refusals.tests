// How soon the requests for a removable build are refused.
import random
import ../runs { RequestLog }
import ../scenario
import ../simulation { Simulation }

// Requests for v0 go on for hours after it's removable, while the catalog changes seldom or often.
fn draw_hopeless_requests(seed: Int) -> Text {
  var rng = random.new(seed), minute = 20
  var text = """
    routers {rng.between(1, 4)}
    machines 1
    build v0
    workflow job
    at 10m deploy v1
    at 20m start 400 job on v0 over {rng.between(3 * 3600, 5 * 3600)}s
    """
  longest_gap = if rng.chance(0.5) { 50 } else { 300 }
  for build in 2..12 {
    minute = min(minute + rng.below(longest_gap), 360)
    change = if rng.chance(0.3) { "deploy w{build}" } else { "declare v1 continues v0" }
    text.add("\nat {minute}m {change}")
  }

  "{text}\nend 6h"
}

test "two hours after a removal no request for it waits, and a new one is sent just once" (
  seed: Int,
) {
  set_time_limit(120s)
  var run = Simulation.new(scenario.parse(draw_hopeless_requests(seed)), seed)
  var removed_at: Duration? = none, log = RequestLog.new(), next_ticket = 0
  var late_requests = 0, late_messages = 0
  while run.advance() is some(news) {
    if news.has(:removable(0)) { removed_at = run.now }
    log.follow(run)
    network = run.cluster.network
    first_new = replace(edit next_ticket, network.next_ticket)
    removal = removed_at else continue
    if run.now < removal + 2h { continue }

    expect run.cluster.customers.waiting.all((number, _) => run.now <= log.made_at[number - 1] + 2s)
    late_requests = log.made_at.count(at => at >= removal + 2h)
    for ticket in first_new..next_ticket {
      message = network.in_flight[ticket].message
      if message is :request(number, _) and log.made_at[number - 1] >= removal + 2h {
        late_messages += 1
      }
    }
  }

  expect late_requests > 0 and late_messages == late_requests
}
