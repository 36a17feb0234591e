# retire

Simulates routers and workers that keep long workflows on builds able to continue them, through
crashes and lost, late or repeated messages. It shifts machines between builds by backlog, reports
which sleeping workflows keep each old build alive, and says when that build can be removed.

    stet build
    tmp/main examples/renewals.txt
    tmp/main examples/renewals.txt --seed 7 --list 10 --verbose

The first run prints a timeline, and reports such as this one:

    Report at 10d 00:00. The census of 9d 23:43 to 9d 23:48 found 40 workflows.
    build  status   machines  asleep  due  starting
    v1     needed          0      27    0         0
    v3     needed          0      13    0         0
    v4     current         6       0    0         0
    Removable: v2
    v1 is kept by 27 workflows:
      renewal 27, started by v1, sleeps until 21d 23:26
      …

The counts are as of the census, which is given a first and a last time if the routers took their
tallies in different minutes. `starting` counts unacknowledged starts. A build is `checking` if
nothing is counted under it, but it isn't yet known to be removable. Workflow `27.3` is the child of
workflow 27's third step. The same seed gives the same run. The exit code is 1 for a mistake in the
scenario, 2 for a wrong option or a file that can't be read, and 3 if output was lost.

The closing totals give what really happened, whichever nodes are down. `workflows starting` counts
the workflows, children included, whose start a router has made, but which haven't begun at their
owner. One that has begun is live or finished, even if its start is still unacknowledged. A request
is unanswered until the customers have its reply, so its workflow may be in one of those rows too.
If that reply is a refusal, the request moves to `requests refused`.

## Plans

With `--plan`, every report ends with when each `needed` build can go, and what would free it. For
the report above, `tmp/main examples/renewals.txt --plan` adds:

    Plan:
    v1 is needed until at least 23d 23:26, by renewal 27
      27 workflows: declare v4 continues v1
    v3 is needed until at least 24d 11:08, by renewal 40
      13 workflows: declare v4 continues v2
    For all of them: declare v4 continues v1, v2

If no build is needed, it's just `Plan: none`. A plan goes only by the report's census, the
workflows' definitions, and the deploys and declarations that the registry has at the report.

**The date is the earliest possible one,** unless more is deployed or declared. It's that of the
last step that a counted workflow, or any future descendant, would run on the build if only sleeps
took time. Steps, backlogs, faults and the censuses that removal takes all make the real one later.

- A workflow is followed from its wake time, or from the census's first time if a step was due.
- It or a descendant is followed only until it could move to a newer build that isn't removable. One
  that's asleep and could move at once has no date, and nor has one that's `starting`.
- Workflows that might move to the build later are ignored.
- The lowest id wins a tie. With no date after the report's time, the build `is needed for now`.

**The declarations** are what the current build still has to continue: the build that started a
workflow, and each that had run one of its steps. Above, v3's workflows have only slept there, so v3
isn't named. It would be for one that's due, is starting, or wakes within an hour of the report,
since that could run there first. Such a workflow also needs the build that it would move to after
that step, if any: the newest that isn't removable and is declared able to continue it then.
Workflows that need the same builds share a line, with the largest count first, and those that need
none are `already declared`.

## Scenarios

A scenario is a file, or standard input. Times look like `90s`, `20m`, `3d12h` or `2w`, and `at`
lines go in order of time. `#` begins a comment. Only `build` and `end` are required.

    routers 3                  # 3 by default, and at most 1,000
    machines 8                 # 8 by default, and at most 10,000
    build v1                   # the first build
    workflow invoice           # takes a step for each action, and one more to finish
    workflow renewal: work, sleep 3w, child invoice
    at 0d faults delay 20s, lose 5%, repeat 2%, stall 1% for 6h, crash every 12h for 20m
    at 0d start 40 renewal over 36h    # all at once, without `over`
    at 1d deploy v2
    at 2d deploy v3 continues v2
    at 2d start 5 renewal on v1        # on that build, and not the newest
    at 2d start 9 invoice on v1 over 6h
    at 3d declare v3 continues v1, v2
    at 4d crash router 2 for 3h        # or `machine 5`, or `registry`
    at 5d faults none
    at 6d report
    end 30d                    # prints a last report

A second `routers` or `machines` line is a mistake, and so is a `faults` line that names a fault
twice, even if the values agree. One `start` line may ask for at most 1,000,000 workflows.

Each `faults` line replaces the one before. A message takes up to `delay` (1s by default), and one
that stalls takes up to the stall's time longer. Random crashes come `every` so often on average.

With no faults and no node down, a request without `on` that's made a minute or more after a deploy
starts on that build or a later one. One made within that minute may get either build. Under faults,
a router may hear of a deploy late. A deploy that waited for the registry counts from when the
timeline shows it.

`on` names a build from a `build` or `deploy` line above, and comes before any `over`. Each request
starts its workflow there, whatever is deployed meanwhile, and from then on it's an ordinary one. A
router that hasn't heard of the build doesn't reply, and the customers keep asking.

**A request for a removable build is refused.** It keeps its number and never starts, and the
customers stop repeating it. A repeat of an accepted request is never refused. The first refusal for
each build is in the timeline, as `requests for v1 are refused`. Routers hear of a removal with the
next census, so a refusal can take over an hour. With no faults and no node down, no request is
still waiting two hours after the removal, and one made after that takes just one message and its
reply.

An old build is kept by its workflows and by the requests that are waiting for it, but not by those
yet to come. So if it empties between two of them, it may be removable before the second.

With no faults and no router down, a request made a minute or more before its build is called
removable starts on that build. **Under faults, or while a router is down, a request may arrive too
late,** however early it was made.

## The rules that the nodes follow

- **A router** (src/router.stet, src/ledger.stet) gives each start a build, and resends it until the
  router that owns that workflow acknowledges it. It keeps each of its workflows on the newest build
  that can continue it, and leases due steps to workers that run that build.
- **A worker** (src/worker.stet) runs one build at a time, and asks each router in turn for a step.
  It tells them all when it changes build, so that no step is leased to a poll from before that.
  Its polls and its answers to the registry say when they were sent, by a clock that all nodes
  share. One that's over 15 minutes old may be from a machine that has gone down since. So a step
  that's leased to it stays in the backlog, and the registry prefers machines with newer answers.
- **The registry** (src/registry.stet, src/fleet.stet) divides the machines by backlog, and
  publishes numbered editions of the catalog of builds and declarations. It sends a deploy's edition
  at once, and any other at its next round. Each router takes a tally of what it holds as it adopts
  an edition, and together those are a census. A start passes only between routers on the same
  edition, so it can't slip between two tallies.
- **Removing a build** takes two censuses. The first that finds an old build empty closes it, so
  that no workflow can move there. If a later one finds it empty too, it's removable.
- **A request waits** if its router hasn't heard of its build, or has it as closed. The router
  remembers it, and names the build with each tally and backlog, so that no census finds it empty.
  It sends an extra backlog 10 seconds after the first request for a closed build. Unless that build
  is removable by then, the registry reprieves it: it takes requests again, and the two censuses
  start over. If it is removable, the next edition says so, and the router refuses the request.

src/cluster.stet joins the nodes, and src/simulation.stet plays the clock and the network. A crash
loses a node's memory but not its disk, and a node handles each message in one atomic write.

## What's proved

The rules are numbered as in NOTES.md. The proofs cover the nodes and parts of a plan. Reading a
scenario, passing its deploys, declarations and requests to the nodes, and printing the timeline,
reports and totals are only tested, apart from the limits at the end of this section.

A *request* is what a customer sends. A *start* is what a router makes when it accepts a request, or
when a step asks for a child. The workflow *begins* when its start reaches the router that owns it.

These hold for the whole cluster, with any number of routers and machines, any order of deliveries,
losses, repeats and crashes, and any clocks (src/cluster.stet and src/ledger.stet, with the argument
in src/cluster_proof.stet and src/journal.stet):

- **Rule 1.** A step is only ever run or recorded on a build that's declared able to continue the
  build that started the workflow, and each build whose earlier step was recorded.
- **Rule 2.** No live workflow or unacknowledged start is on a removable build, and no router
  accepts a new request for such a build. Every live workflow is on a build that's declared able to
  continue it. **This doesn't cover a request that no router has accepted yet.** Rule 12 says
  when such a request keeps its build, and is only tested. A machine can also still be on a
  removable build.
- **Rule 3.** The last census has every workflow that's live or has an unacknowledged start, apart
  from those whose start a router made after taking its own tally.
- **Rule 4.** The customers keep a request until it's refused or a router has made its start, which
  may be never. A recorded step that asks for a child has made the child's start. A router keeps a
  start until its workflow has begun, and the workflow is then live until a step that finishes it is
  recorded. No start is made twice and no workflow begins twice, on one router or on two. A
  workflow's steps are recorded in order, with none repeated or skipped.
- **Rule 8.** The workflows that count as starting are exactly those whose start has been made and
  that haven't begun. One that has begun is either live or finished, and never both.
- **Rule 13.** A request that the customers have as refused named a build that's removable. No
  router has made its start, or ever does.

These hold for one function at a time, given what it's passed:

- **Rule 1.** The registry has each declaration that it's been given, and no other.
- **Rules 1 and 4.** A worker's result names the step that it held, the build that it ran it on, and
  what the workflow's definition does at that step. A router records a step only as it was reported.
- **Rule 3.** A router's tally lists every workflow and start that it holds, and no others. Each has
  the build, state, wake time, next step and earlier builds that the router has on disk for it. A
  census is made of one tally from each router. Merging them loses no workflow, invents none, and
  puts each under exactly one build. If two tallies have the same workflow, its owner's counts.
- **Rule 5.** Each time that the registry divides the machines, it sends each of them one
  assignment. It goes by the machines and backlogs that it has noted in the last 15 minutes. If
  any machine's answer was also sent in that time, it takes just such machines as up. That those
  match what's really up and waiting is only tested.
  - No old build gets more of those machines than it has steps waiting, and a removable one gets
    none.
  - While a build has more steps waiting than machines, no machine is spare, and the shares are in
    proportion to the backlogs (by Adams's method of rounding).
  - A build with steps waiting goes without only if there aren't enough machines for one each.
  - A machine that the registry doesn't take as up keeps its assignment, even if the registry has
    crashed. If that build is removable, it gets the current one.
  - A worker ignores an assignment that's older than the one it has. It takes any other, and loads
    that build at its next tick.
- **Rule 9, in small part.** A plan's check of whether a workflow could move to a newer build allows
  every move that a router with the same catalog would make. The dates are only tested.
- **Rule 10.** Each workflow counted under a build is in exactly one of that build's lines
  in the plan. The line names just the declarations that the workflow lacks, as "Plans" describes,
  and its count is right. `For all of them` names each build from those lines once, and no other.
  That making the declarations frees the build is only tested.
- **Rule 12.** A router makes a new request's start on the build that it names, and replies. A
  request that names none gets the newest build that the router knows of. If the router hasn't heard
  of the named build, or has it as closed with no reprieve, it starts nothing. It then refuses the
  request if it has that build as removable, and otherwise doesn't reply. A repeat of a request that
  it has accepted is always accepted again. That a reprieve or a refusal comes, and that the first
  step runs on the named build, are only tested.
- **Limits.** No scenario that's accepted has more than 1,000 routers or 10,000 machines, or a
  `start` line for more than 1,000,000 workflows.

## What's only tested

The proofs say what never happens, and a cluster that did nothing would keep rules 1 to 4 and 13.
So all progress is only tested, and so are the other things here.

- **An auditor** (src/audit.tests) keeps its own history of each workflow and its own tallies, and
  checks rules 1 to 4 and 13 after every event, under a hostile network and in simulated storms. It
  also checks that a step waits until its sleep is over, that a workflow takes exactly its program's
  steps, and that a sleeping one moves to the newest build that it can.
- **Rule 5's inputs and ties.** Under the hostile network, a second auditor
  (src/machine_audit.tests) checks that a router reports exactly the steps that are waiting, that
  the registry goes by the latest reports, that the longest-waiting build goes first, and that each
  machine loads the newest assignment to reach it.
- **Rule 6.** Once the faults stop, every workflow finishes and every old build becomes removable.
  In scenarios drawn from a seed (src/promptness.tests), an old build is then removable within 76
  minutes of its own last workflow finishing or moving, while others are still live. A build with a
  step due has a machine within 17 minutes, if there are enough to go round, even while old
  messages keep arriving. With no other faults, an outage of the registry or a machine sends no
  machine from waiting steps to an idle build.
- **Rule 7.** In scenarios drawn from a seed (src/promptness.tests), once the faults have stopped,
  each request without `on` starts on the build that was current a minute before it was made, or a
  later one. That includes requests made while the registry is down, and among others with `on`.
- **Rule 8's numbers.** After every event of a storm, the printed rows for starting, finished and
  live match the auditor's history (src/report.tests).
- **Rule 9.** A plan's dates match a slow model that follows every descendant (src/forecast.tests).
  In storms drawn from a seed, a build still has work, and isn't removable, until each date that was
  printed for it (src/plan_audit.tests).
- **Rule 10's promise.** Scenarios drawn from a seed are replayed with each line's declaration, and
  from ten minutes later none of its workflows sleeps on that build (src/plan_audit.tests).
- **Rule 11.** Each example of a plan in src/main.tests is also run without `--plan`. So is
  test/plans.sh, which plans for 100,000 sleepers with trillions of descendants each.
- **Rule 12, from end to end.** Under the hostile network (src/chaos.tests), each request with `on`
  starts and runs its first step on that build. Or else it's refused, or its build is never
  deployed. With no faults, one for an old build is answered within 16 minutes, unless that is
  removable by then (src/promptness.tests). test/named.sh sends 100,000 to a closed build.
- **How soon refusals come.** In scenarios drawn from a seed (src/promptness.tests), no request
  waits from two hours after its build's removal, and a new one is sent just once. test/refused.sh
  sends 100,000 to a build that has just become removable.
- **Rule 12's minute.** In scenarios drawn from a seed (src/promptness.tests), a request made a minute or
  more before its build is removable starts there. They have deploys seconds apart, outages of the
  registry, and censuses that were held up.
- **Rule 5's 17 minutes.** In storms drawn from a seed (src/promptness.tests), machines go down for good while
  their messages are still on the way. From half an hour after that and the storm, a build with a
  step due has a machine that's up within 17 minutes, if enough are. Old builds' steps also run
  while every message takes up to six hours (src/simulation.tests).
- **Rule 10, for a whole plan.** Scenarios drawn from a seed, with deploys seconds apart and no `on`, are
  replayed with `For all of them`. From ten minutes later, no workflow that was counted sleeps on
  any old build (src/plan_audit.tests).
- **Reading scenarios and printing reports.** A census's dates and the timeline's outages are
  checked against what really happened (src/report.tests). test/compatible.sh runs two years of
  builds that each continue all the earlier ones. test/daily.sh runs 60 daily deploys and 100,000
  workflows with their children, which takes 4 to 12 seconds, depending on the computer.
  test/largest.sh deploys to the largest cluster, which takes about 600 MB of memory.
  test/million.sh starts 1,000,000 workflows at once.

Indexes, arithmetic, and that a message reaches the right kind of node are checked at run time. The
proofs don't rule out a panic there.
