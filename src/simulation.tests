import ./audit { Audit }
import ./runs { Played, play }

fn time_of(played: Played, item: News) -> Duration? {
  played.news.first_where(pair => pair.1 == item)?.0
}

const stormy = """
  routers 3
  machines 3
  build v1
  workflow receipt: sleep 20m
  workflow order: work, child receipt, sleep 3h, child receipt
  at 0h faults delay 2m, lose 15%, repeat 15%, stall 5% for 3h, crash every 30m for 15m
  at 0h start 10 order over 4h
  at 1h deploy v2 continues v1
  at 2h deploy v3
  at 3h deploy v4 continues v2
  at 4h declare v4 continues v3
  at 10h faults none
  end 24h
  """

test "the rules hold through a storm, and everything finishes after it" (seed: Int) {
  set_time_limit(120s)
  var simulation = Simulation.new(scenario.parse(stormy), seed), audit = Audit.new()
  while simulation.advance() is some(news) { audit.follow(simulation, news) }

  audit.check_all_done(simulation.cluster, List.filled(10, Request { kind: 1 }))
  traffic = simulation.traffic
  expect traffic.lost > 0 and traffic.repeated > 0 and traffic.crashes > 0
}

test "a seed repeats its run, and another seed doesn't" {
  expect play(stormy, 1).news == play(stormy, 1).news
  expect play(stormy, 1).news != play(stormy, 2).news
}

test "nothing is called removable while a router is down" {
  played = play(
    "build a\nat 0h crash router 2 for 5h\nat 1h crash router 2 for 1h\nat 1h deploy b\nend 6h",
    1,
  )
  expect time_of(played, :removable(0)) is some(at) and 5h < at < 5h + 15m
}

test "changes wait for the registry, and keep their order" {
  played = play("build a\nat 0h crash registry for 2h\nat 1h deploy b\nat 2h deploy c\nend 3h", 1)
  expect played.news.filter(pair => pair.1 is :changed(_)) == [
    (2h, :changed(Change { is_deploy: true, build: 1, continues: [] })),
    (2h, :changed(Change { is_deploy: true, build: 2, continues: [] })),
  ]
}

// Builds a and b have workflows that all wake at about 10h, three times as many on a.
fn rush(machines: Size, end: Str) -> Cluster {
  text = """
    machines {machines}
    build a
    workflow nap: sleep 10h, work, work, work, work, work, work, work, work, work
    at 0m start 300 nap
    at 10m deploy b
    at 20m start 100 nap
    at 30m deploy c
    end {end}
    """
  play(text, 1).run.cluster
}

test "machines go back to old builds in proportion to backlog, and leave when it's cleared" {
  expect rush(8, "9h").workers.all(worker => worker.build == 2)
  expect rush(8, "12h").workers.map(worker => worker.build).sorted() == [0, 0, 0, 0, 0, 0, 1, 1]
  after = rush(8, "24h")
  expect after.finished() == 400 and after.workers.all(worker => worker.build == 2)
}

test "one machine serves two builds in turn" {
  expect rush(1, "60h").routers
    .all(router => { router.ledger.workflows.all((_, owned) => owned.step >= 3) })
  expect rush(1, "120h").finished() == 400
}

test "machines stay busy while messages overtake each other" {
  text = "build a\nworkflow job\nat 0m faults delay 2h\nat 0m start 1000 job\nend 1d"
  expect play(text, 1).run.cluster.finished() == 1000
}

test "old and new builds both get machines while every message takes hours" (seed: Int) {
  set_time_limit(120s)
  text = """
    machines {each(2, 8)}
    build a
    workflow nap: sleep 1d
    at 0m start 10 nap
    at 1h deploy b
    at 2h start 10 nap
    at 3h deploy c
    at 4h faults delay 6h
    end 4d
    """
  expect play(text, seed).run.cluster.finished() == 20
}

test "a registry that's down for a second doesn't take the machines off a busy build" {
  text = """
    machines 4
    build a
    workflow job: work, work, work
    at 0m start 300 job
    at 10m deploy b
    at 1h crash registry for 1s
    end 90m
    """
  expect play(text, 1).news.filter(pair => pair.1 is :moved(_, _, _)).is_empty()
}
