# retire

`retire` shows when an old build of your code can be removed, if long-running workflows still depend
on it. A company may deploy every day, while some of its workflows sleep for weeks between steps,
and each step has to run on a build that can continue that workflow's earlier work.

You describe the deploys, the workflows and any faults in a *scenario*. The program plays it on a
simulated cluster, through crashes and lost, late or repeated messages. It reports which workflows
keep each old build alive, and when that build becomes removable.

## A first run

This scenario is in examples/trials.txt. Two workflows start on v1 and sleep for two weeks, and v2
is deployed a day later.

    build v1
    workflow trial: sleep 2w
    at 0d start 2 trial
    at 1d deploy v2
    at 2d report
    end 15d

Build the program, and run it on that file:

    stet build
    tmp/main examples/trials.txt

It prints a timeline, a report at the time that was asked for and another at the end, and totals:

     1d 00:00  v2 is deployed

    Report at 2d 00:00. The census of 1d 23:48 found 2 workflows.
    build  status   machines  asleep  due  starting
    v1     needed          0       2    0         0
    v2     current         8       0    0         0
    Removable: none
    v1 is kept by 2 workflows:
      trial 1, started by v1, sleeps until 14d 00:01
      trial 2, started by v1, sleeps until 14d 00:01

    14d 01:08  v1 is removable

    Report at 15d 00:00. The census of 14d 23:53 found 0 workflows.
    build  status   machines  asleep  due  starting
    v2     current         8       0    0         0
    Removable: v1

    requests made              2
    requests unanswered        0
    requests refused           0
    workflows starting         0
    workflows finished         2
    workflows live             0
    messages sent        256,924
    messages lost              0
    messages repeated          0
    crashes                    0

The sleeping workflows keep v1 until they finish. If the deploy were `at 1d deploy v2 continues v1`,
which *declares* that v2 can continue v1's work, they would move to v2 and v1 would go within
minutes. The *census* in a report is the cluster's last count of its workflows.

examples/renewals.txt is a larger scenario, with faults. The program reads standard input if you
name no file, and takes these options:

| Option | What it does |
|-|-|
| `--seed N` | Decides the delays, losses and crashes. The same seed gives the same run. |
| `--list N` | Names up to N of the workflows that keep each old build. The default is 3. |
| `--plan` | Ends each report with when each old build can go, and what would free it. |
| `-v`, `--verbose` | Also prints machines' moves, random crashes and closed builds. |

The exit code is 1 for a mistake in the scenario, 2 for a wrong option or a file that can't be read,
and 3 if output was lost.

## What's simulated

A *workflow* takes a series of steps, each of which works, sleeps or starts a child workflow. A step
runs only on a build that's declared able to continue the build that started the workflow, and each
build that has run one of its steps. The newest build is the *current* one.

The cluster has three kinds of node, and *customers* who ask it for workflows.

- **Routers** keep the workflows, each of which has one router as its *owner*. A router that accepts
  a customer's *request*, or records a step that asks for a child, makes a *start*. It resends that
  until the owner acknowledges it, and the workflow *begins* when its start arrives there. The owner
  keeps it on the newest build that can continue it, and hands out its steps as they come due.
- **Machines** run the steps. Each runs one build at a time, and asks the routers in turn for work.
- **The registry** keeps the deploys and declarations, and tells the routers of them. It divides the
  machines among the builds by *backlog*, which is the number of steps that are waiting for each.

The registry also takes the censuses. For each, every router makes a list of the workflows and
starts that it holds, which is called its *tally*. **Removing a build takes two censuses.** The
first that finds an old build empty *closes* it, so that no workflow can move there. If a later one
finds it empty too, the build is *removable*.

A crash loses a node's memory but not its disk, and a node handles each message in one atomic write.
All the nodes share a clock.

## Reading the output

A report's counts are as of its census, which is given a first and a last time if the routers took
their tallies in different minutes. The `starting` column counts unacknowledged starts. An old build
is `needed` if anything is counted under it. It's `checking` if nothing is, but it isn't yet known
to be removable. Workflow `27.3` is the child of workflow 27's third step.

The closing totals give what really happened, whichever nodes are down. `workflows starting` counts
the workflows, children included, whose start a router has made, but which haven't begun at their
owner. One that has begun is live or finished, even if its start is still unacknowledged. A request
is unanswered until the customers have its reply, so its workflow may be in one of those rows too.
If that reply is a refusal, the request moves to `requests refused`.

## Scenarios

Times look like `90s`, `20m`, `3d12h` or `2w`, and `at` lines go in order of time. `#` begins a
comment. Only `build` and `end` are required.

    routers 3                  # 3 by default, and at most 1,000
    machines 8                 # 8 by default, and at most 10,000
    build v1                   # the first build
    workflow invoice           # takes a step for each action, and one more to finish
    workflow renewal: work, sleep 3w, child invoice
    at 0d faults delay 20s, lose 5%, repeat 2%, stall 1% for 6h, crash every 12h for 20m
    at 0d start 40 renewal over 36h    # all at once, without `over`
    at 1d deploy v2
    at 2d deploy v3 continues v2
    at 2d start 5 renewal on v1        # on that build, and not the newest
    at 2d start 9 invoice on v1 over 6h
    at 3d declare v3 continues v1, v2
    at 4d crash router 2 for 3h        # or `machine 5`, or `registry`
    at 5d faults none
    at 6d report
    end 30d                    # prints a last report

A second `routers` or `machines` line is a mistake, and so is a `faults` line that names a fault
twice, even if the values agree. One `start` line may ask for at most 1,000,000 workflows.

Each `faults` line replaces the one before. A message takes up to `delay` (1s by default), and one
that stalls takes up to the stall's time longer. Random crashes come `every` so often on average.

With no faults and no node down, a request without `on` that's made a minute or more after a deploy
starts on that build or a later one. One made within that minute may get either build. Under faults,
a router may hear of a deploy late. A deploy that waited for the registry counts from when the
timeline shows it.

### Requests that name a build

`on` names a build from a `build` or `deploy` line above, and comes before any `over`. Each request
starts its workflow there, whatever is deployed meanwhile, and from then on it's an ordinary one. If
the router hasn't heard of that build, or has it as closed, the request waits with no reply, and the
customers keep asking. A closed build that isn't yet removable takes requests again once the
registry hears that one is waiting.

An old build is kept by its workflows and by the requests that are waiting for it, but not by those
yet to come. So if it empties between two of them, it may be removable before the second.

With no faults and no router down, a request made a minute or more before its build is called
removable starts on that build. **Under faults, or while a router is down, a request may arrive too
late,** however early it was made.

**A request for a removable build is refused.** It keeps its number and never starts, and the
customers stop repeating it. A repeat of an accepted request is never refused. The first refusal for
each build is in the timeline, as `requests for v1 are refused`. Routers hear of a removal with the
next census, so a refusal can take over an hour. With no faults and no node down, no request is
still waiting two hours after the removal, and one made after that takes just one message and its
reply.

## Plans

With `--plan`, every report ends with when each `needed` build can go, and what would free it. If no
build is needed, that's just `Plan: none`. `tmp/main examples/renewals.txt --plan` adds this to its
first report:

    Plan:
    v1 is needed until at least 23d 23:26, by renewal 27
      27 workflows: declare v4 continues v1
    v3 is needed until at least 24d 11:08, by renewal 40
      13 workflows: declare v4 continues v2
    For all of them: declare v4 continues v1, v2

A plan goes only by the report's census, the workflows' definitions, and the deploys and
declarations that the registry has at the report.

**The date is the earliest possible one,** unless more is deployed or declared. It's that of the
last step that a counted workflow, or any future descendant, would run on the build if only sleeps
took time. Steps, backlogs, faults and the censuses that removal takes all make the real one later.

- A workflow is followed from its wake time, or from the census's first time if a step was due.
- It or a descendant is followed only until it could move to a newer build that isn't removable. One
  that's asleep and could move at once has no date, and nor has one that's `starting`.
- Workflows that might move to the build later are ignored.
- The lowest id wins a tie. With no date after the report's time, the build `is needed for now`.

**The declarations** are what the current build still has to continue: the build that started a
workflow, and each that had run one of its steps. Above, v3's workflows were started by v2 and have
only slept on v3, so v3 isn't named. It would be for one that's due, is starting, or wakes within an
hour of the report, since that could run there first. Such a workflow also needs the build that it
would move to after that step, if any: the newest that isn't removable and is declared able to
continue it then. Workflows that need the same builds share a line, with the largest count first,
and those that need none are `already declared`.

## Limits

- **More routers make steps slower.** A machine asks one router a minute, so a step can wait a
  minute for each router. With 100 routers and as many machines, one workflow of ten steps keeps its
  build for about nine hours. With fewer machines it can take longer.
- **Idle machines cost time.** 10,000 of them take many seconds for each simulated day.
- **A plan counts a closed build as one that a workflow could move to,** though none does. A line
  can then miss the older build that the workflow really goes to, which a later plan names. The last
  test in src/command/plans.tests shows this.
- **Large scenarios take memory.** A deploy to 1,000 routers and 10,000 machines takes about 600 MB,
  and 1,000,000 workflows that start at once take about 1.2 GB.

## What's proved

`stet prove` proves the following for the whole cluster, with any number of routers and machines,
any order of deliveries, losses, repeats and crashes, and any clocks.

- **A step never runs on the wrong build.** It's only ever run or recorded on one that's declared
  able to continue the build that started the workflow, and each build whose earlier step was
  recorded.
- **Removing a build strands no workflow.** No live workflow or unacknowledged start is on a
  removable build, and no router accepts a new request for one. Every live workflow is on a build
  that's declared able to continue it. This doesn't cover a request that no router has accepted yet,
  and a machine can still be on a removable build.
- **A census misses nothing.** It has every workflow that's live or has an unacknowledged start,
  apart from those whose start a router made after taking its own tally.
- **No workflow is lost.** The customers keep a request until it's refused or a router has made its
  start. A recorded step that asks for a child has made the child's start. A router keeps a start
  until its workflow has begun, and that is then live until a step that finishes it is recorded.
- **Nothing is recorded twice.** No start is made twice and no workflow begins twice, on one router
  or on two. A workflow's steps are recorded in order, with none repeated or skipped.
- **No workflow is in two states at once.** It counts as starting exactly when its start has been
  made and it hasn't begun. After that it's either live or finished.
- **A refused request named a removable build,** and no router ever makes its start.

It also proves these of single functions, given what they're passed.

- The registry has each declaration that it's been given, and no other.
- A machine's result names the step that it held, the build that ran it, and what the workflow's
  definition does at that step. A router records a step only as it was reported.
- A tally lists just the workflows and starts that its router holds, as they are on its disk. A
  census has one tally from each router, and puts each of their workflows under exactly one build.
  If two tallies have the same workflow, its owner's counts.
- The machines are divided fairly, going by the reports that the registry has had in the last 15
  minutes. Each is sent one assignment, and loads the newest that has reached it. Of those that seem
  to be up, no old build gets more than it has steps waiting, and a removable one gets none. While a
  build is short of machines, none is spare, and the shares are in proportion to the backlogs, by
  Adams's method of rounding. A build with steps waiting goes without only if there aren't enough
  for one each. Any other machine keeps its assignment, even if the registry has crashed, or gets
  the current build if its own is removable.
- A router starts a new request on the build that it names, or else on the newest that it knows of,
  and replies. If the named build isn't taking requests, it starts nothing, and replies only if it
  has that build as removable, with a refusal. It accepts any repeat of an accepted request.
- Each workflow counted under a build is in exactly one of that build's lines in a plan. The line
  names just the declarations that the workflow lacks, and its count is right. `For all of them`
  names each build from those lines once, and no other. A plan's check of whether a workflow could
  move allows every move that a router with the same knowledge of the builds would make.
- No scenario is accepted with more than 1,000 routers or 10,000 machines, or with a `start` line
  for more than 1,000,000 workflows.

## What's only tested

The proofs about the cluster say what never happens, and one that did nothing would satisfy them. So
**all progress, and every promise about time, is only tested,** mostly on scenarios that are drawn
from a seed. `stet test --scripts` runs the tests, which check the following.

- Once the faults stop, every workflow finishes, and an old build is removable within 76 minutes of
  its last workflow leaving. A step waits until its sleep is over, a workflow takes exactly the
  steps in its definition, and a sleeping one moves to the newest build that it can.
- The registry goes by the steps that are really waiting and the machines that have really answered,
  and with too few machines the longest-waiting build goes first. From half an hour after the faults
  and the last crash, a build with a step due has a machine within 17 minutes, if enough are up.
  Steps still run while every message takes hours.
- A request with `on` runs its first step on the build that it names. With no faults and no node
  down, it keeps that build if it's a minute early, and is answered or refused in time. Other
  requests then go to a new build within a minute of its deploy.
- A plan's dates match a slow model, and no build goes before its date. Making a plan's declarations
  frees the builds, apart from the limit above. `--plan` changes no other output.
- Scenarios are read and passed to the nodes correctly, and the timeline, reports and totals match
  what happened. The scripts in test/ run large ones, such as two years of daily deploys.

The tests also check the cluster's proved rules from outside, in runs with heavy faults.

Indexes, arithmetic, and that a message reaches the right kind of node are checked at run time. The
proofs don't rule out a panic there.

## Finding your way in the code

NOTES.md has the numbered rules that the comments refer to, and some finer points of behavior.

| Files in src/ | What they hold |
|-|-|
| main.stet, scenario.stet, words.stet | The command, and the reader of scenarios |
| report.stet, forecast.stet, advice.stet | The output, and a plan's dates and declarations |
| simulation.stet, network.stet | The clock, the network and the faults |
| cluster.stet, cluster_proof.stet, journal.stet | All the nodes together, and their proofs |
| router.stet, ledger.stet, agenda.stet | A router, its disk and its due steps |
| registry.stet, catalog.stet, census.stet | The registry, the builds and the censuses |
| fleet.stet, fleet_proof.stet, shares.stet | How the registry divides the machines |
| worker.stet, customers.stet | A machine, and the customers |
| message.stet, workflow.stet | What the nodes send and keep |
| main.tests, command/ | Tests of what the command prints |
| timing/ | Tests of how soon things happen |
| audit.tests, machine_audit.tests, plan_audit.tests | Independent checks of the rules |
| chaos.tests, runs.tests | A hostile network, and helpers for playing scenarios |
