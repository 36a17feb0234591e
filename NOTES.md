# Notes

## Open questions about the spec

- **Whose work is a workflow, once a second build has run a step of it?** The spec only says that a
  workflow records the build that started it. We take the safest reading: a build must be declared
  able to continue *every* build that has run one of its steps, the first included.
- **Do declarations chain?** We say no. "v3 continues v2" and "v2 continues v1" don't let v3
  continue v1's work.
- **Which build starts a child?** We use the build that ran the parent's step, since that code chose
  the child's input. So an old build can gain workflows long after it was replaced.
- **Can a declaration be withdrawn?** We say no, since a build may have been removed on the strength
  of it.

## Rules that must always hold

1. A step runs only on a build declared able to continue its workflow.
2. A build is never called removable while a live workflow or an unacknowledged start could still
   need it.
3. Every workflow is counted under exactly one build.
4. No workflow is lost or started twice, and no step is recorded twice, whatever crashes and
   whichever messages are lost, late or repeated.
5. Machines are divided by backlog: none is given out twice, and no build with work waiting goes
   without one while there are enough to go round.
6. Once the faults stop, every workflow finishes, and every old build becomes removable.
