# Notes

## Open questions about the spec

There are none.

## Rules that must always hold

1. A step runs only on a build declared able to continue its workflow.
2. A build is never called removable while a live workflow or an unacknowledged start could still
   need it.
3. Every workflow is counted under exactly one build.
4. No workflow is lost or started twice, and no step is recorded twice, whatever crashes and
   whichever messages are lost, late or repeated.
5. Machines are divided by backlog: none is given out twice, and no build with work waiting goes
   without one while there are enough to go round. From half an hour after the faults stop and the
   last crash, a build with a step due has a machine within 17 minutes, if only machines are down
   and enough are up.
6. Once the faults stop, every workflow finishes, and every old build becomes removable.
7. With no faults and no node down, a request without `on` that's made a minute or more after a
   deploy never starts on an older build, whatever other requests name.
8. Every workflow whose start has been made is in exactly one of the totals' rows for starting,
   finished and live.
9. Unless more is deployed or declared, a build never becomes removable before its plan's date,
   whatever the faults.
10. Each workflow counted under a needed build is in exactly one line of the plan. If it could run
    first, that line also covers the build that it would move to after that step: the newest that
    isn't removable and is declared able to continue it then. With no faults, no node down and no
    later deploy, if the line's declaration is made at the report's time, then from ten minutes
    later the workflow never sleeps on the build that it's counted under.
11. With `--plan`, the output differs only by the plans' own lines.
12. A request with `on` never starts on any build but the one that it names. With no faults and no
    router down, it does start there if it's made a minute or more before that build is called
    removable.
13. Whatever the faults, a request is refused only if its build is removable, and a refused request
    never starts.

## Other rules that a user would notice

### Builds and declarations

- Declarations don't chain. "v3 continues v2" and "v2 continues v1" don't let v3 continue v1's work.
- A declaration can't be withdrawn.
- A deploy or a declaration waits while the registry is down, and a plan leaves it out until then.
- The registry tells the routers of a deploy at once, and of any other change but a removal at its
  next round. A router that was down hears at a round too, up to 5 minutes after it's back.
- A sleeping workflow moves to a newer build as soon as its router hears of the declaration. One
  with a step due runs that step first.
- Workflows never move to an older build. A declaration that would move them to an older, closed or
  removable build is accepted, and moves nothing.

### Censuses and removal

- A census begins when a build is deployed, declared, closed or reopened to requests, or else an
  hour after the last one ended. It needs every router, so nothing becomes removable while one is
  down.
- The current build is never removable.
- Removal doesn't wait for machines. So a machine that was down can come back on a removable build,
  and a late assignment can make one load it.
- A report's counts are 0 before the first census. Its machines are those that are up and running
  the build at the time of the report.

### Requests and children

- A request has no build until a router accepts it. Routers accept requests while the registry is
  down.
- Customers repeat their unanswered requests every 5 minutes, apart from any with `on` that they
  made in the last 2 seconds.
- A waiting request keeps its build from when the registry hears of it. If nothing else does, that
  build is `checking`.
- With no faults and no node down, a request for a closed build is answered in about a quarter of an
  hour at most, unless the build becomes removable first. The build stays closed to other builds'
  workflows, and takes two more empty censuses to remove.
- A child starts on the build that ran its parent's step. So an old build can gain workflows long
  after it was replaced.
- A parent doesn't wait for its child. A child's kind has to be defined above its parent's.
- Routers remember the id of every workflow for good, to refuse late copies of its start.

### Steps and machines

- A step takes a machine one minute, and so does loading another build.
- A step that isn't reported within 5 minutes is offered again. So a step can run more than once,
  even after its workflow has finished, and only its first result counts.
- Starts are resent, backlogs reported and machines divided every 5 minutes. Spare machines run the
  current build.
- A step that's out with a machine isn't in the backlog, unless that machine's poll was over 15
  minutes old. A prompt poll can then take the step over for the rest of its 5 minutes.
- A poll from before its machine last changed build gets no step, once the router knows of that
  change.
- The registry leaves out a machine or a router that has been silent for 15 minutes. It also leaves
  out a machine whose answers were all sent over 15 minutes ago, unless that's so of every machine.
  At the start and after a crash it has heard from none, so it divides nothing until its second
  round.

### Input and output

- Crashes that overlap make one outage. The timeline shows it from its first scripted crash until
  the node is really back.
- A plan compares exact times, though it prints whole minutes. So its date can read the same as the
  report's time, and two dates that read the same needn't be a tie.
- A number in a scenario is below 2^32, and a time is below about 36,000 years.
