# Notes

## Open questions about the spec

There are none.

## Rules that must always hold

1. A step runs only on a build declared able to continue its workflow.
2. A build is never called removable while a live workflow or an unacknowledged start could still
   need it.
3. Every workflow is counted under exactly one build.
4. No workflow is lost or started twice, and no step is recorded twice, whatever crashes and
   whichever messages are lost, late or repeated.
5. Machines are divided by backlog: none is given out twice, and no build with work waiting goes
   without one while there are enough to go round. From half an hour after the faults stop and the
   last crash, a build with a step due has a machine within 17 minutes, if only machines are down
   and enough are up.
6. Once the faults stop, every workflow finishes, and every old build becomes removable.
7. With no faults and no node down, a request without `on` that's made a minute or more after a
   deploy never starts on an older build, whatever other requests name.
8. Every workflow whose start has been made is in exactly one of the totals' rows for starting,
   finished and live.
9. Unless more is deployed or declared, a build never becomes removable before its plan's date,
   whatever the faults.
10. Each workflow counted under a needed build is in exactly one line of the plan. If it could run
    first, that line also covers the build that it would move to after that step: the newest that
    isn't removable and is declared able to continue it then. With no faults, no node down and no
    later deploy, if the line's declaration is made at the report's time, then from ten minutes
    later the workflow never sleeps on the build that it's counted under.
11. With `--plan`, the output differs only by the plans' own lines.
12. A request with `on` never starts on any build but the one that it names. With no faults and no
    router down, it does start there if it's made a minute or more before that build is called
    removable.
13. Whatever the faults, a request is refused only if its build is removable, and a refused request
    never starts.

## Other rules that a user would notice

- A build must be declared able to continue every build that has run one of the workflow's steps,
  and the one that started it.
- Declarations don't chain. "v3 continues v2" and "v2 continues v1" don't let v3 continue v1's work.
- A declaration can't be withdrawn.
- A child starts on the build that ran its parent's step. So an old build can gain workflows long
  after it was replaced.
- Removal doesn't wait for machines. So a machine that was down can come back on a removable build,
  and a late assignment can make one load it.
- A step takes a machine one minute, and so does loading another build.
- A step that isn't reported within 5 minutes is offered again. So a step can run more than once,
  even after its workflow has finished, and only its first result counts.
- Starts are resent, backlogs reported and machines divided every 5 minutes.
- A census begins when the catalog changes, other than by a removal, or an hour after the last one
  ended. It needs every router, so nothing becomes removable while one is down.
- With no faults, an old build is removable about an hour and a quarter at most after its last
  workflow has finished or moved, whatever is live on other builds.
- A report's counts come from the last census that ended, and are 0 before the first. Its machines
  are those that are up and running the build at the time of the report.
- A census is dated by when the routers took their tallies, from the first to the last.
- A sleeping workflow moves to a newer build as soon as its router hears of the declaration. One
  with a step due runs that step first.
- Workflows never move to an older build, or to a closed or removable one. Such a declaration is
  accepted, and changes nothing.
- The current build is never removable.
- A request has no build until a router accepts it, and then gets the one that it names, or else
  the newest that router knows of. Routers accept requests while the registry is down.
- A router doesn't reply to a new request for a build that it hasn't heard of, or knows is closed,
  until it hears that the build takes requests or is removable.
- Customers repeat their unanswered requests every 5 minutes, apart from any with `on` that they
  made in the last 2 seconds.
- A closed build that isn't yet removable takes requests again once the registry hears that one is
  waiting. With no faults and no node down, that request is answered in about a quarter of an hour
  at most, unless the build becomes removable first. The build stays closed to other builds'
  workflows, and takes two more empty censuses to remove.
- A request keeps its build from when the registry hears that it's waiting. If nothing else does,
  that build is `checking`.
- A router that was down at a deploy may hear of it late: at the registry's next round, up to 5
  minutes after it's back.
- A parent doesn't wait for its child. A child's kind has to be defined above its parent's.
- A build's backlog is its steps that are due and not out with a machine, as the routers last
  reported them. A step that's out only for a poll over 15 minutes old still counts, and a prompt
  poll can take it over for the rest of its 5 minutes.
- No build gets more machines for its backlog than it has steps due. Spare machines run the current
  build. With too few to go round, the builds whose steps have waited longest go first.
- The registry leaves out a machine or a router that has been silent for 15 minutes. Such a machine
  keeps its assignment, unless that build is removable. At the start and after a crash the registry
  has heard from none, so it divides nothing until its second round.
- It leaves out a machine whose answers were all sent over 15 minutes ago too, unless that's so of
  every machine.
- Crashes that overlap make one outage. The timeline shows it from its first scripted crash until
  the node is really back.
- A deploy or a declaration waits while the registry is down.
- A plan leaves out a deploy or a declaration that's still waiting for the registry.
- A plan takes it that a workflow could move to a closed build, until that build is removable.
- A plan compares exact times, though it prints whole minutes. So its date can read the same as the
  report's time, and two dates that read the same needn't be a tie.
- Routers remember the id of every workflow for good, to refuse late copies of its start.
- A number in a scenario is below 2^32, and a time is below about 36,000 years.
