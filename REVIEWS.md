# Reviews

## 2027-01-09, of 396f145

**Tried.** 28,000 random scenarios with `on`, crashes and every fault, checked from the output alone:
totals, each report's counts and plan lines, plans' dates, and that every old build goes in the end.
1,000 without `on`, which print just what they did before that ticket. By hand: wrong `on` lines,
builds and workflows called `on` and `over`, CR LF, a BOM, the longest times, a folder as input, a
full disk, the output as input, and requests at each minute around a removal. There was no panic,
and nothing wrong but what follows. Runs use the default seed unless they say otherwise.

### Bugs

**1. A build is called removable while requests that name it are waiting, and they never start.**

    build v1
    workflow trial: sleep 1w
    at 1d crash registry for 3h
    at 1d1m deploy v2
    at 1d2m start 5 trial on v2
    at 1d2h deploy v3
    end 2d

- Right: all five start on v2, which is then needed for a week. SPEC.md says that a build is never
  called removable while an unacknowledged start could still need it. These five are unacknowledged,
  can start on no other build, and have been reaching the routers for three hours. The ticket has
  such requests wait for the deploy, and start there whatever is deployed meanwhile.
- Seen: `1d 03:03  v2 is removable`, `requests unanswered 5` and `workflows live 0`. Seeds 1 to 100
  lose all five 51 times, and start all five 49 times.
- NOTES.md admits this case, and counts a start only once a router has accepted it. SPEC.md makes no
  such exception, and the open question in NOTES.md is only about requests that come too late.

**2. Requests for a removable build turn a run of seconds into minutes.**

    build v1
    workflow trial: sleep 1d
    at 1d deploy v2
    at 2d start 100000 trial on v1
    end 30d

- Right: seconds. With `on v2`, where all 100,000 run and finish, it takes 3 s. test/daily.sh has as
  many workflows, and nothing tells a user beforehand that v1 will have gone.
- Seen: 7 min 52 s, with other runs on the machine for a third of that. Alone, `end 4d` takes 34 s,
  so each simulated day costs about 17 s, though no workflow ever starts.

### For the owner to decide

README.md or NOTES.md names each of these, but they could hurt a user.

- **A build can go in the middle of a `start … on … over`.** The sample under "Scenarios" in
  README.md does this itself: v2 is removable at 2d 00:04, and 8 of the 9 requests `on v2 over 6h`
  are never answered. All of 30 seeds lose some. It needs no faults either: with
  `workflow trial: sleep 1d`, `at 1d deploy v2` and `at 1d start 4 trial on v1 over 8d`, v1 is
  removable at 2d 00:58 and three are lost. The only sign is a number in the closing totals. So the
  run understates how long such customers keep a build, which is what `on` was added to show.
- **A build that was once closed takes no moves, however long it's then needed.** Below, v2 is
  `needed` until 23d, yet the declaration does nothing, and v1 is removable only at 21d 00:23. Start
  the five on v2 at `1d23h` instead, and v1 is removable at 3d 00:08. No report shows that v2 is
  closed, and at 4d `--plan` says `v1 is needed for now`, with 17 days to go.

      build v1
      workflow trial: sleep 3w
      at 0d start 5 trial
      at 1d deploy v2
      at 2d deploy v3
      at 2d1m start 5 trial on v2
      at 3d declare v2 continues v1
      at 4d report
      end 25d

Two more gaps behave as NOTES.md says, and were settled earlier: a machine that was down comes back
on a removable build, and a router that was down at a deploy briefly starts workflows on the old one.
