# Notes

## Open questions about the spec

- **Whose work is a workflow, once a second build has run a step of it?** The spec only says that a
  workflow records the build that started it. We take the safest reading: a build must be declared
  able to continue *every* build that has run one of its steps, the first included.
- **Do declarations chain?** We say no. "v3 continues v2" and "v2 continues v1" don't let v3
  continue v1's work.
- **Which build starts a child?** We use the build that ran the parent's step, since that code chose
  the child's input. So an old build can gain workflows long after it was replaced.
- **Can a declaration be withdrawn?** We say no, since a build may have been removed on the strength
  of it.
- **Should a build be removable while a machine can still run it?** We say yes, since no workflow
  needs it. So a machine that was down can come back on a removable build, and a late assignment can
  make one load it. The alternative is to wait for every machine, and a dead one would then keep a
  build for good.
- **Should a request that comes just after a deploy get the new build?** We say only once its router
  has heard of it, which takes up to 5 minutes with no faults. So `deploy` and then `start` at the
  same time starts those workflows on the old build, and keeps it alive. The alternative is to ask
  the registry for each start, and refuse starts while it's down.
- **Should the closing totals have a row for starts that are on their way?** They don't, so a
  workflow whose owner is down until the end is neither unanswered, live nor finished there.

## Rules that must always hold

1. A step runs only on a build declared able to continue its workflow.
2. A build is never called removable while a live workflow or an unacknowledged start could still
   need it.
3. Every workflow is counted under exactly one build.
4. No workflow is lost or started twice, and no step is recorded twice, whatever crashes and
   whichever messages are lost, late or repeated.
5. Machines are divided by backlog: none is given out twice, and no build with work waiting goes
   without one while there are enough to go round.
6. Once the faults stop, every workflow finishes, and every old build becomes removable.

## Other rules that a user would notice

- A step takes a machine one minute, and so does loading another build.
- A step that isn't reported within 5 minutes is offered again. So a step can run more than once,
  even after its workflow has finished, and only its first result counts.
- Starts are resent, backlogs reported and machines divided every 5 minutes.
- A census begins when the catalog changes, or an hour after the last one ended. It needs every
  router, so nothing becomes removable while one is down.
- With no faults, an old build is removable about an hour and a quarter at most after its last
  workflow has finished or moved, whatever is live on other builds.
- A report's counts come from the last census that ended, and are 0 before the first. Its machines
  are those that are up and running the build at the time of the report.
- A census is dated by when the routers took their tallies, from the first to the last.
- A sleeping workflow moves to a newer build as soon as its router hears of the declaration. One
  with a step due runs that step first.
- Workflows never move to an older build, or to a closed or removable one. Such a declaration is
  accepted, and changes nothing.
- The current build is never removable.
- A request has no build until a router accepts it, and then gets the newest that router knows of.
- A parent doesn't wait for its child. A child's kind has to be defined above its parent's.
- A build's backlog is its steps that are due and not out with a machine, as the routers last
  reported them.
- No build gets more machines for its backlog than it has steps due. Spare machines run the current
  build. With too few to go round, the builds whose steps have waited longest go first.
- The registry leaves out a machine or a router that has been silent for 15 minutes. Such a machine
  keeps its assignment, unless that build is removable. At the start and after a crash the registry
  has heard from none, so it divides nothing until its second round.
- Crashes that overlap make one outage. The timeline shows it from its first scripted crash until
  the node is really back.
- A deploy or a declaration waits while the registry is down.
- Routers remember the id of every workflow for good, to refuse late copies of its start.
- A number in a scenario is below 2^32, and a time is below about 36,000 years.
