// Workflows numbered from 0, each with a home and a time to wake.
fn sleepers(rows: [(Build, Duration)]) -> Map<Id, Workflow> {
  var workflows = Map<Id, Workflow>()
  for number, (home, wakes_at) in rows {
    workflows[[number]] = Workflow {
      kind: 0,
      started_by: home,
      authors: [home],
      home,
      step: 0,
      wakes_at,
    }
  }

  workflows
}

test "steps are offered to their own build, when due, oldest first" {
  workflows = sleepers([(0, 2m), (1, 0s), (0, 1m), (0, 4m)])
  var agenda = Agenda.of(workflows)
  expect agenda.answer_poll(0, workflows, 59s) is none
  expect agenda.backlog(workflows, 3m)
    == [Demand { build: 1, steps: 1, since: 0s }, Demand { build: 0, steps: 2, since: 1m }]
  expect agenda.answer_poll(0, workflows, 3m) == [2]
  expect agenda.answer_poll(0, workflows, 3m) == [0]
  expect agenda.answer_poll(0, workflows, 3m) is none
}

test "a step is offered again when its lease runs out, until it's recorded" {
  var workflows = sleepers([(0, 0s)])
  var agenda = Agenda.of(workflows)
  expect agenda.answer_poll(0, workflows, 0s) == [0]
  expect agenda.answer_poll(0, workflows, 4m) is none
  expect agenda.answer_poll(0, workflows, 5m) == [0]
  expect agenda.backlog(workflows, 10m).size == 1
  agenda.cross_off([0], workflows, 10m)
  workflows[[0]].step = 1
  expect agenda.backlog(workflows, 10m).is_empty() and agenda.answer_poll(0, workflows, 1h) is none
}

test "a step that's leased to a late poll stays in the backlog, until a prompt one takes it" {
  workflows = sleepers([(0, 1m)])
  var agenda = Agenda.of(workflows)
  expect agenda.answer_poll(0, workflows, 2m, is_late: true) == [0]
  expect agenda.answer_poll(0, workflows, 3m, is_late: true) is none
  expect agenda.backlog(workflows, 3m) == [Demand { build: 0, steps: 1, since: 1m }]
  expect agenda.answer_poll(0, workflows, 4m) == [0]
  expect agenda.answer_poll(0, workflows, 4m) is none and agenda.backlog(workflows, 4m).is_empty()
  expect agenda.backlog(workflows, 9m) == [Demand { build: 0, steps: 1, since: 7m }]
}

test "a step that's leased to a late poll leaves the backlog once it's recorded" {
  workflows = sleepers([(0, 1m)])
  var agenda = Agenda.of(workflows)
  expect agenda.answer_poll(0, workflows, 2m, is_late: true) == [0]
  agenda.cross_off([0], workflows, 3m)
  expect agenda.backlog(workflows, 3m).is_empty()
}
