# retire

Simulates routers and workers that keep long workflows on builds able to continue them, through
crashes and lost, late or repeated messages. It shifts machines between builds by backlog, reports
which sleeping workflows keep each old build alive, and says when that build can be removed.

    stet build
    tmp/main examples/renewals.txt
    tmp/main examples/renewals.txt --seed 7 --list 10 --verbose

The first run prints a timeline, and reports such as this one:

    Report at 10d 00:00. The census of 9d 23:34 found 40 workflows.
    build  status   machines  asleep  due  starting
    v1     needed          0      27    0         0
    v3     needed          0      13    0         0
    v4     current         6       0    0         0
    Removable: v2
    v1 is kept by 27 workflows:
      renewal 27, started by v1, sleeps until 21d 23:26
      …

`starting` counts unacknowledged starts. A build is `checking` if nothing is counted under it, but
it isn't yet known to be removable. Workflow `27.3` is the child of workflow 27's third step. The
same seed gives the same run. The exit code is 1 for a mistake in the scenario, 2 for a wrong option
or a file that can't be read, and 3 if output was lost.

## Scenarios

A scenario is a file, or standard input. Times look like `90s`, `20m`, `3d12h` or `2w`, and `at`
lines go in order of time. `#` begins a comment. Only `build` and `end` are required.

    routers 3                  # 3 by default
    machines 8                 # 8 by default
    build v1                   # the first build
    workflow invoice           # takes a step for each action, and one more to finish
    workflow renewal: work, sleep 3w, child invoice
    at 0d faults delay 20s, lose 5%, repeat 2%, stall 1% for 6h, crash every 12h for 20m
    at 0d start 40 renewal over 36h    # all at once, without `over`
    at 1d deploy v2
    at 2d deploy v3 continues v2
    at 3d declare v3 continues v1, v2
    at 4d crash router 2 for 3h        # or `machine 5`, or `registry`
    at 5d faults none
    at 6d report
    end 30d                    # prints a last report

Each `faults` line replaces the one before. A message takes up to `delay` (1s by default), and one
that stalls takes up to the stall's time longer. Random crashes come `every` so often on average.

## The rules that the nodes follow

- **A router** (src/router.stet, src/ledger.stet) gives each start a build, and resends it until the
  router that owns that workflow acknowledges it. It keeps each of its workflows on the newest build
  that can continue it, and leases due steps to workers that run that build.
- **A worker** (src/worker.stet) runs one build at a time, and asks each router in turn for a step.
- **The registry** (src/registry.stet, src/fleet.stet) divides the machines by backlog, and
  publishes numbered editions of the catalog of builds and declarations. Each router takes a tally
  of what it holds as it adopts an edition, and together those are a census. A start passes only
  between routers on the same edition, so it can't slip between two tallies.
- **Removing a build** takes two censuses. The first that finds an old build empty closes it, so
  that no workflow can move there. If a later one finds it empty too, it's removable.

src/cluster.stet joins the nodes, and src/simulation.stet plays the clock and the network. A crash
loses a node's memory but not its disk, and a node handles each message in one atomic write.

## What's proved

These two hold for any number of routers and machines, any order of deliveries, losses, repeats and
crashes, and any clocks (src/cluster.stet, with the argument in src/cluster_proof.stet):

- A worker only ever holds a step if its build is declared able to continue each build in the
  history that came with the step. A workflow's history has the build that started it, and recording
  a step adds that step's build. That the step is sent with the whole history is only tested.
- No live workflow or unacknowledged start is on a removable build, and no router would give one a
  new request. Every live workflow is on a build that's declared able to continue it, and that isn't
  removable.

These hold for single functions:

- A router's tally lists every workflow and start that it holds. Merging tallies loses none and
  invents none, and puts each workflow under exactly one build. That the tallies together miss no
  workflow while starts are moving between routers is only tested.
- Dividing machines among backlogs gives out all of them, or one for each step if that's fewer. No
  backlog goes without while another has two, and the shares are proportional by Adams's method.
  Gathering the backlogs and moving the machines is only tested.

## What's only tested

An auditor with its own history of each workflow checks rules 1 to 4 in NOTES.md after every event,
under a hostile network and in simulated storms. It then checks that, once the faults stop, every
workflow finishes and every old build becomes removable. Reading scenarios and printing reports are
only tested too. test/daily.sh runs 60 daily deploys and 100,000 workflows with their children,
which takes about 4 seconds.

Indexes, arithmetic, and that a message reaches the right kind of node are checked at run time.
