# Reviews

## 2027-01-09, of 396f145

**Tried.** 28,000 random scenarios with `on`, crashes and every fault, checked from the output alone:
totals, each report's counts and plan lines, plans' dates, and that every old build goes in the end.
1,000 without `on`, which print just what they did before that ticket. By hand: wrong `on` lines,
builds and workflows called `on` and `over`, CR LF, a BOM, the longest times, a folder as input, a
full disk, the output as input, and requests at each minute around a removal. There was no panic,
and nothing wrong but what follows. Runs use the default seed unless they say otherwise.

### Bugs

**1. A build is called removable while requests that name it are waiting, and they never start.**

    build v1
    workflow trial: sleep 1w
    at 1d crash registry for 3h
    at 1d1m deploy v2
    at 1d2m start 5 trial on v2
    at 1d2h deploy v3
    end 2d

- Right: all five start on v2, which is then needed for a week. SPEC.md says that a build is never
  called removable while an unacknowledged start could still need it. These five are unacknowledged,
  can start on no other build, and have been reaching the routers for three hours. The ticket has
  such requests wait for the deploy, and start there whatever is deployed meanwhile.
- Seen: `1d 03:03  v2 is removable`, `requests unanswered 5` and `workflows live 0`. Seeds 1 to 100
  lose all five 51 times, and start all five 49 times.
- NOTES.md admits this case, and counts a start only once a router has accepted it. SPEC.md makes no
  such exception, and the open question in NOTES.md is only about requests that come too late.

**2. Requests for a removable build turn a run of seconds into minutes.**

    build v1
    workflow trial: sleep 1d
    at 1d deploy v2
    at 2d start 100000 trial on v1
    end 30d

- Right: seconds. With `on v2`, where all 100,000 run and finish, it takes 3 s. test/daily.sh has as
  many workflows, and nothing tells a user beforehand that v1 will have gone.
- Seen: 7 min 52 s, with other runs on the machine for a third of that. Alone, `end 4d` takes 34 s,
  so each simulated day costs about 17 s, though no workflow ever starts.

### For the owner to decide

README.md or NOTES.md names each of these, but they could hurt a user.

- **A build can go in the middle of a `start … on … over`.** The sample under "Scenarios" in
  README.md does this itself: v2 is removable at 2d 00:04, and 8 of the 9 requests `on v2 over 6h`
  are never answered. All of 30 seeds lose some. It needs no faults either: with
  `workflow trial: sleep 1d`, `at 1d deploy v2` and `at 1d start 4 trial on v1 over 8d`, v1 is
  removable at 2d 00:58 and three are lost. The only sign is a number in the closing totals. So the
  run understates how long such customers keep a build, which is what `on` was added to show.
- **A build that was once closed takes no moves, however long it's then needed.** Below, v2 is
  `needed` until 23d, yet the declaration does nothing, and v1 is removable only at 21d 00:23. Start
  the five on v2 at `1d23h` instead, and v1 is removable at 3d 00:08. No report shows that v2 is
  closed, and at 4d `--plan` says `v1 is needed for now`, with 17 days to go.

      build v1
      workflow trial: sleep 3w
      at 0d start 5 trial
      at 1d deploy v2
      at 2d deploy v3
      at 2d1m start 5 trial on v2
      at 3d declare v2 continues v1
      at 4d report
      end 25d

Two more gaps behave as NOTES.md says, and were settled earlier: a machine that was down comes back
on a removable build, and a router that was down at a deploy briefly starts workflows on the old one.

## 2027-01-09, a second review, of c59be71

The code is the same as above, so its two bugs still stand. This looked at machines, plans' advice,
options and size.

**Tried.** 20,000 random scenarios, with up to 30 routers and more steps due than machines: that
`--verbose` only adds lines, that its moves and crashes give each report's machines, and that
`--list` agrees with the table. 6,500 of them were replayed with `For all of them`, and rule 10
held. By hand: a machine's crash just after a storm, times such as `500ms`, odd `--seed` and
`--list`, the longest faults together, a link and a pipe as input, a scenario twice over, and the
program piped into itself. A million sleepers, a year of daily deploys with year-long sleeps, and
five years of compatible builds each take under a minute. There was no panic.

### Bugs

**1. After a storm, a machine that's down can leave a build with no machine for hours.**

    build v1
    workflow nap: sleep 2d1h
    at 0d start 1 nap
    at 1h deploy v2
    at 1d faults repeat 50%, stall 50% for 12h
    at 2d faults none
    at 2d crash machine 8 for 3d
    at 2d6h report
    end 4d

- Right: the step is due at 2d 01:01, and a machine moves to v1 within minutes. The faults stopped
  an hour before, and seven machines are up and idle. Rule 5 says that no build with work waiting
  goes without a machine while there are enough to go round. README.md says within 17 minutes, "even
  while old messages keep arriving". These are the faults of its test, in which no node is down.
- Seen, with `--seed 5 --verbose`: the report at 2d 06:00 has v1 with 1 step due and 0 machines, and
  v2 with 7 machines and no workflows. A machine moves to v1 at 2d 08:16, after more than seven
  hours, so v1 is removable only at 2d 09:01. Most of seeds 1 to 100 wait over an hour. Without the
  crash, or with machine 1 or 7 in place of 8, none waits over 11 minutes. Plain `faults delay 6h`
  shows it too.
- It also happens when the machine goes down while it's on the old build, which may be a separate
  fault. Add `routers 1`, crash machine 1 instead, and move the deploy to `2d`, after the crash.
  With `--seed 30` a machine comes at 2d 01:46, and 32 of 100 seeds have none until after 2d 01:17.

### For the owner to decide

- **Making the declarations in `For all of them` can leave a build needed for weeks.** Below, with
  no faults, the plan has v2 kept by 1 workflow, and `For all of them: declare v3 continues v1`. Add
  that line at `1d50m`, and v2 is kept by 100 workflows, and is removable only at 22d 00:48. They
  were counted under v1, and had gone on to run a step on v2. With `continues v1, v2`, both builds
  are removable at 1d 00:58. The plan follows its ticket and keeps rule 10, but README.md says that
  it gives what would free each build. All of 100 seeds give the same advice.

      build v1
      workflow order: work, sleep 3w
      at 0d start 1 order
      at 1d start 100 order
      at 1d10s deploy v2 continues v1
      at 1d20s deploy v3
      at 1d50m report
      end 25d

- **More routers make old builds last days longer.** A machine asks one router a minute, so a step
  can wait a minute for each router, however many machines are idle. Take `machines 100`, one
  workflow of nine `work`s started at `0d`, and `at 1m deploy v2`. v1 is removable at 0d 01:08 with
  3 routers, at 0d 08:43 with 100, and at 5d 12:13 with 1,000. README.md says only "in turn".
- **The largest fleet takes minutes, even when it's idle.** With `machines 10000`, ten workflows
  that `sleep 3w`, one deploy and `end 22d`, a run took 5 min 22 s. That's 15 s for each simulated
  day, against 0.6 s with 1,000 machines. It does send 444 million messages, so I don't call it a
  bug. README.md mentions only memory, and test/largest.sh stops after 30 simulated minutes.

The first review's bug 1 needs no crash. With `at 1d deploy v2`, `at 1d start 5 trial on v2` and
`at 1d1m deploy v3`, 5 of 100 seeds, such as `--seed 4`, lose all five requests.
