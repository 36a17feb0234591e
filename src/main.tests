// These tests run the real main on a simulated machine.
import server/scenarios { CommandResult, run_command }

const readme: [u8] = embed "../README.md"
const renewals: [u8] = embed "../examples/renewals.txt"
const renewals_output: [u8] = embed "../test/renewals.out"

fn with_tool(scene: fn()) { scenarios.run(main, autostart: false, scene) }

// What the command prints for a scenario that it accepts.
fn output_of(input: Str, arguments: Str = "") -> Text {
  ran = run_command(arguments, input: input)
  expect ran.exit_code == 0 and ran.stderr == ""
  ran.stdout
}

test "the example in README.md" with scenarios {
  with_tool(() => {
    scenarios.write_file("in", renewals)
    expect run_command("in") == CommandResult { stdout: renewals_output.utf8_lossy() }
  })
}

test "the sample scenario in README.md has no refusals" with scenarios {
  with_tool(() => {
    text = readme.utf8_lossy()
    section = text.cut_text("## Scenarios\n").1 else panic("README.md has that section")
    sample = section.split_text("\n\n").get(1) else panic("the sample follows one paragraph")
    for seed in 1..=5 {
      output = output_of(sample, "--seed {seed}")
      expect output.contains("requests unanswered        0\nrequests refused           0\n")
    }
  })
}

test "a report shows due steps, and builds that await a census" with scenarios {
  with_tool(() => {
    // With no machines, the workflows stay due.
    input = """
      routers 2
      machines 0
      build a
      workflow job
      at 0m start 2 job
      at 10m deploy b
      at 30m crash registry for 1m
      at 30m deploy c
      end 31m
      """
    output = output_of(input)
    expect output.contains("a      needed           0       0    2         0\n")
    expect output.contains("b      checking         0       0    0         0\n")
    expect output.contains("c      current          0       0    0         0\n")
    expect output.contains("  job 1, started by a, has a step due\n")
  })
}

test "a report names a workflow whose start is unacknowledged" with scenarios {
  with_tool(() => {
    // Router 2 would own the workflow. Router 1 takes its tally while router 2 is down.
    input = """
      routers 2
      build a
      workflow job
      at 0m crash router 2 for 10m
      at 0m start 1 job
      at 1m deploy b
      end 20m
      """
    output = output_of(input)
    expect output.contains("  job 1, started by a, has an unacknowledged start\n")
    expect output.contains("Removable: none\n")
  })
}

test "a report says which routers are holding up the census" with scenarios {
  with_tool(() => {
    input = """
      build a
      at 0h crash router 2 for 9h
      at 1h deploy b
      end 5h
      """
    expect output_of(input)
      .contains("No census has ended yet.\nThe next census is waiting for router 2.\n")
  })
}

test "a report doesn't blame the routers while the registry is down" with scenarios {
  with_tool(() => {
    input = """
      build a
      at 1h deploy b
      at 1h crash registry for 1d
      end 5h
      """
    expect output_of(input).contains("The next census is waiting for the registry.\n")
  })
}

test "a census that a router held up is dated from its first tally" with scenarios {
  with_tool(() => {
    // Routers 1 and 3 take their tallies at about 2h, and so know nothing of the leases.
    input = """
      build a
      workflow nap: sleep 1d
      workflow lease: sleep 5w
      at 0m start 30 nap
      at 1h crash router 2 for 3d
      at 2h deploy b
      at 2d start 90 lease
      end 3d1h30m
      """
    expect output_of(input).contains("The census of 0d 02:00 to 3d 01:01 found 30 workflows.\n")
  })
}

test "a report before the first census doesn't make one up" with scenarios {
  with_tool(() => {
    input = """
      build a
      workflow nap: sleep 1d
      at 0m start 30 nap
      end 55m
      """
    expect output_of(input).contains("Report at 0d 00:55. No census has ended yet.\n")
  })
}

test "a scripted outage has both its lines when random ones overlap it" with scenarios {
  with_tool(() => {
    input = """
      routers 1
      machines 0
      build a
      at 0m faults crash every 1h for 2h
      at 5h crash router 1 for 10m
      at 20h faults none
      end 1d
      """
    output = output_of(input)
    expect output.starts_with(" 0d 05:00  router 1 crashes\n")
    expect output.count("router 1 is back") == 1
  })
}

test "workflows that start a minute after a deploy don't keep the old build" with scenarios {
  with_tool(() => {
    input = """
      build v1
      workflow w: sleep 4w
      at 1d deploy v2
      at 1d1m start 5 w
      end 2d
      """
    for seed in 1..=40 {
      output = output_of(input, "--seed {seed}")
      expect output.contains("\nv2     current         8       5    0         0\nRemovable: v1\n")
    }
  })
}

test "the totals have the workflows that wait for their owner" with scenarios {
  with_tool(() => {
    input = """
      build a
      workflow w: sleep 1w
      at 0s crash router 2 for 1d
      at 1m start 9 w
      end 3h
      """
    expect output_of(input) == """
       0d 00:00  router 2 crashes

      Report at 0d 03:00. No census has ended yet.
      The next census is waiting for router 2.
      build  status   machines  asleep  due  starting
      a      current         8       0    0         0
      Removable: none

      requests made            9
      requests unanswered      3
      requests refused         0
      workflows starting       2
      workflows finished       0
      workflows live           4
      messages sent        2,329
      messages lost            0
      messages repeated        0
      crashes                  1

      """
  })
}

test "the totals have a child that waits for its owner" with scenarios {
  with_tool(() => {
    input = """
      routers 2
      machines 2
      build a
      workflow c: sleep 1w
      workflow p: work, sleep 2h, child c, sleep 1w
      at 0s start 1 p
      at 1h crash router 1 for 1d
      end 6h
      """
    expect output_of(input) == """
       0d 01:00  router 1 crashes

      Report at 0d 06:00. No census has ended yet.
      The next census is waiting for router 1.
      build  status   machines  asleep  due  starting
      a      current         2       0    0         0
      Removable: none

      requests made            1
      requests unanswered      0
      requests refused         0
      workflows starting       1
      workflows finished       0
      workflows live           1
      messages sent        1,214
      messages lost            0
      messages repeated        0
      crashes                  1

      """
  })
}

test "a workflow that has begun isn't starting, though its start is unacknowledged" with scenarios {
  with_tool(() => {
    input = """
      routers 2
      machines 1
      build a
      workflow w: sleep 1w
      at 0s faults delay 1h
      at 0s start 1 w
      end 18m
      """
    expect output_of(input) == """

      Report at 0d 00:18. No census has ended yet.
      build  status   machines  asleep  due  starting
      a      current         1       0    0         0
      Removable: none

      requests made         1
      requests unanswered   1
      requests refused      0
      workflows starting    0
      workflows finished    0
      workflows live        1
      messages sent        41
      messages lost         0
      messages repeated     0
      crashes               0

      """
  })
}

test "--list says how many workflows are named, and --verbose adds the details" with scenarios {
  with_tool(() => {
    input = """
      build a
      workflow nap: sleep 1d
      at 0m start 2 nap
      at 1h deploy b
      end 3h
      """
    expect not output_of(input, "--list 0").contains("kept by")
    expect output_of(input, "--list 1").contains("  and 1 more\n")
    expect output_of(input, "--list 2").count(", started by a, sleeps until 1d 00:0") == 2
    expect not output_of(input).contains("moves")
    expect output_of(input, "-v").count(" moves from a to b\n") == 8
    expect output_of(input, "-v --seed 2") != output_of(input, "-v")
  })
}

// The plans that --plan adds. It checks rule 11, and that each report ends with one.
fn plans_of(input: Str, arguments: Str = "") -> Text {
  var plans = "", rest = "", is_in_plan = false
  for line in output_of(input, "--plan {arguments}").lines() {
    is_in_plan = line.starts_with("Plan:") or (is_in_plan and not line.is_empty())
    if is_in_plan { plans.add("{line}\n") } else { rest.add("{line}\n") }
  }

  expect rest == output_of(input, arguments)
  expect plans.count("Plan:") == rest.count("Report at ")
  plans.trim_end()
}

test "a plan's date follows a workflow's future descendants" with scenarios {
  with_tool(() => {
    input = """
      build v1
      workflow receipt: sleep 2d
      workflow invoice: sleep 3d, child receipt
      workflow trial: sleep 4d, child invoice, sleep 1d
      workflow nap: sleep 1w
      at 0s start 2 trial over 4h
      at 5h start 1 nap
      at 1d deploy v2
      at 1d6h start 1 nap
      at 2d deploy v3
      at 3d report
      end 10d
      """
    expect plans_of(input) == """
      Plan:
      v1 is needed until at least 9d 02:01, by trial 2
        3 workflows: declare v3 continues v1
      v2 is needed until at least 8d 06:01, by nap 4
        1 workflow: declare v3 continues v2
      For all of them: declare v3 continues v1, v2
      Plan: none
      """
  })
}

test "a plan doesn't follow a child that could move, until its way out is removable"
    with scenarios {
  with_tool(() => {
    input = """
      build v1
      workflow invoice: sleep 3w
      workflow trial: sleep 1w, child invoice, sleep 1d
      at 0s start 1 trial
      at 1d deploy v2 continues v1
      at 2d deploy v3 continues v2
      at 2d12h report
      at 3d deploy v4
      end 4d
      """
    expect plans_of(input) == """
      Plan:
      v2 is needed until at least 8d 00:01, by trial 1
        1 workflow: declare v3 continues v1
      For all of them: declare v3 continues v1
      Plan:
      v2 is needed until at least 28d 00:01, by trial 1
        1 workflow: declare v4 continues v1
      For all of them: declare v4 continues v1
      """
  })
}

test "a workflow that wakes within an hour needs the build that it's on to be continued"
    with scenarios {
  with_tool(() => {
    input = """
      build v1
      workflow long: sleep 1w
      workflow twice: sleep 36h, sleep 1w
      workflow soon: sleep 3d, sleep 1d
      at 0s start 1 long
      at 1h start 1 twice
      at 2h start 1 soon
      at 1d deploy v2 continues v1
      at 1d1h start 1 long
      at 2d deploy v3
      at 3d report
      end 3d1h30m
      """
    expect plans_of(input, "--list 4") == """
      Plan:
      v2 is needed until at least 8d 13:02, by twice 2
        2 workflows: declare v3 continues v1
        1 workflow: declare v3 continues v1, v2
        1 workflow: declare v3 continues v2
      For all of them: declare v3 continues v1, v2
      Plan:
      v2 is needed until at least 8d 13:02, by twice 2
        2 workflows: declare v3 continues v1, v2
        1 workflow: declare v3 continues v1
        1 workflow: declare v3 continues v2
      For all of them: declare v3 continues v1, v2
      """
  })
}

test "a plan goes by the deploys and declarations since its census" with scenarios {
  with_tool(() => {
    input = """
      build v1
      workflow w: sleep 1w, sleep 1w
      at 0s start 2 w over 2h
      at 1d deploy v2
      at 1d1h start 1 w
      at 2d crash router 1 for 2d
      at 2d1h declare v2 continues v1
      at 2d2h report
      at 2d3h deploy v3
      end 2d4h
      """
    expect plans_of(input) == """
      Plan:
      v1 is needed for now
        2 workflows: already declared
      For all of them: already declared
      Plan:
      v1 is needed for now
        2 workflows: declare v3 continues v1
      v2 is needed until at least 15d 01:01, by w 3
        1 workflow: declare v3 continues v2
      For all of them: declare v3 continues v1, v2
      """
  })
}

test "a due step is dated from the census" with scenarios {
  with_tool(() => {
    input = """
      machines 0
      build v1
      workflow w: work, sleep 2d
      at 0s start 1200 w
      at 1h deploy v2
      at 3h report
      at 4h declare v2 continues v1
      end 6h
      """
    expect plans_of(input) == """
      Plan:
      v1 is needed until at least 2d 02:03, by w 1
        1,200 workflows: declare v2 continues v1
      For all of them: declare v2 continues v1
      Plan:
      v1 is needed for now
        1,200 workflows: already declared
      For all of them: already declared
      """
  })
}

test "a workflow that's starting has no date" with scenarios {
  with_tool(() => {
    input = """
      routers 2
      build v1
      workflow w: sleep 1d
      at 0s faults delay 20s
      at 0s start 1 w
      at 20s crash router 1 for 2d
      at 2d21s deploy v2
      at 2d20m report
      end 2d3h
      """
    expect plans_of(input) == """
      Plan:
      v1 is needed for now
        1 workflow: declare v2 continues v1
      For all of them: declare v2 continues v1
      Plan: none
      """
  })
}

test "the example in README.md has a plan, whatever --list is" with scenarios {
  with_tool(() => {
    input = renewals.utf8_lossy()
    expect plans_of(input, "--list 0") == """
      Plan:
      v1 is needed until at least 23d 23:26, by renewal 27
        27 workflows: declare v4 continues v1
      v3 is needed until at least 24d 11:08, by renewal 40
        13 workflows: declare v4 continues v2
      For all of them: declare v4 continues v1, v2
      Plan: none
      """
  })
}

test "a plan is quick for a sleeper with billions of future descendants" with scenarios {
  with_tool(() => {
    kinds = List.filled_by(36, at => "workflow k{at + 1}: child k{at}, sleep 1h, child k{at}")
    input = """
      build v1
      workflow k0: sleep 1d
      {kinds.join("\n")}
      workflow root: sleep 1w, child k36
      at 0s start 1 root
      at 1h deploy v2
      end 3h
      """
    expect plans_of(input) == """
      Plan:
      v1 is needed until at least 9d 12:01, by root 1
        1 workflow: declare v2 continues v1
      For all of them: declare v2 continues v1
      """
  })
}

test "a plan's date can be later than any time in a scenario" with scenarios {
  with_tool(() => {
    input = """
      build v1
      workflow w: sleep 10000000d, sleep 10000000d
      at 0s start 1 w
      at 1h deploy v2
      end 3h
      """
    expect plans_of(input) == """
      Plan:
      v1 is needed until at least 20000000d 00:01, by w 1
        1 workflow: declare v2 continues v1
      For all of them: declare v2 continues v1
      """
  })
}

test "a plan names the build that a due workflow would move to" with scenarios {
  with_tool(() => {
    input = """
      build v1
      workflow order: work, sleep 3w
      at 0d start 1 order
      at 1d start 100 order
      at 1d10s deploy v2 continues v1
      at 1d20s deploy v3
      at 1d50m report
      at 1d50m declare v3 continues v1, v2
      end 1d3h
      """
    expect output_of(input, "--plan --list 0") == """
       1d 00:00  v2 is deployed, and continues v1
       1d 00:00  v3 is deployed

      Report at 1d 00:50. The census of 1d 00:00 found 101 workflows.
      build  status   machines  asleep  due  starting
      v1     needed          0       0  100         0
      v2     needed          0       1    0         0
      v3     current         8       0    0         0
      Removable: none
      Plan:
      v1 is needed for now
        100 workflows: declare v3 continues v1, v2
      v2 is needed until at least 21d 00:02, by order 1
        1 workflow: declare v3 continues v1
      For all of them: declare v3 continues v1, v2

       1d 00:50  v3 is declared to continue v1, v2
       1d 00:58  v1 is removable
       1d 00:58  v2 is removable

      Report at 1d 03:00. The census of 1d 02:03 found 101 workflows.
      build  status   machines  asleep  due  starting
      v3     current         8     101    0         0
      Removable: v1, v2
      Plan: none

      requests made           101
      requests unanswered       0
      requests refused          0
      workflows starting        0
      workflows finished        0
      workflows live          101
      messages sent        20,116
      messages lost             0
      messages repeated         0
      crashes                   0

      """
  })
}

test "a plan names the newest build that could continue a due workflow, unless the current one can"
    with scenarios {
  with_tool(() => {
    input = """
      machines 0
      build v1
      workflow w: work, sleep 3w
      at 0s start 2 w
      at 1h deploy v2
      at 1h10s start 1 w on v2
      at 2h deploy v3
      at 2h10s start 1 w on v3
      at 3h deploy v4
      at 4h declare v2 continues v1
      at 4h declare v3 continues v1
      at 5h report
      at 6h declare v4 continues v1
      end 7h
      """
    expect output_of(input, "--plan --list 0") == """
       0d 01:00  v2 is deployed
       0d 02:00  v3 is deployed
       0d 03:00  v4 is deployed
       0d 04:00  v2 is declared to continue v1
       0d 04:00  v3 is declared to continue v1

      Report at 0d 05:00. The census of 0d 04:03 found 4 workflows.
      build  status   machines  asleep  due  starting
      v1     needed          0       0    2         0
      v2     needed          0       0    1         0
      v3     needed          0       0    1         0
      v4     current         0       0    0         0
      Removable: none
      Plan:
      v1 is needed for now
        2 workflows: declare v4 continues v1, v3
      v2 is needed until at least 21d 04:03, by w 3
        1 workflow: declare v4 continues v2
      v3 is needed until at least 21d 04:03, by w 4
        1 workflow: declare v4 continues v3
      For all of them: declare v4 continues v1, v2, v3

       0d 06:00  v4 is declared to continue v1

      Report at 0d 07:00. The census of 0d 06:03 found 4 workflows.
      build  status   machines  asleep  due  starting
      v1     needed          0       0    2         0
      v2     needed          0       0    1         0
      v3     needed          0       0    1         0
      v4     current         0       0    0         0
      Removable: none
      Plan:
      v1 is needed for now
        2 workflows: already declared
      v2 is needed until at least 21d 06:03, by w 3
        1 workflow: declare v4 continues v2
      v3 is needed until at least 21d 06:03, by w 4
        1 workflow: declare v4 continues v3
      For all of them: declare v4 continues v2, v3

      requests made          4
      requests unanswered    0
      requests refused       0
      workflows starting     0
      workflows finished     0
      workflows live         4
      messages sent        304
      messages lost          0
      messages repeated      0
      crashes                0

      """
  })
}

test "a request starts on the build that it names, and is numbered with the rest" with scenarios {
  with_tool(() => {
    input = """
      build v1
      workflow w: sleep 1w
      at 0s start 1 w
      at 1h deploy v2
      at 2h start 2 w on v1
      at 3h start 1 w
      at 4h start 1 w on v2
      end 7h
      """
    expect output_of(input, "--list 9") == """
       0d 01:00  v2 is deployed

      Report at 0d 07:00. The census of 0d 06:23 found 5 workflows.
      build  status   machines  asleep  due  starting
      v1     needed          0       3    0         0
      v2     current         8       2    0         0
      Removable: none
      v1 is kept by 3 workflows:
        w 3, started by v1, sleeps until 7d 02:05
        w 2, started by v1, sleeps until 7d 02:05
        w 1, started by v1, sleeps until 7d 00:01

      requests made            5
      requests unanswered      0
      requests refused         0
      workflows starting       0
      workflows finished       0
      workflows live           5
      messages sent        5,046
      messages lost            0
      messages repeated        0
      crashes                  0

      """
  })
}

test "`on` holds for each request and its children, whatever is deployed meanwhile" with scenarios {
  with_tool(() => {
    input = """
      build v1
      workflow c: sleep 1w
      workflow p: child c, sleep 2d
      at 0s start 3 p on v1 over 6h
      at 1h deploy v2
      at 3h deploy v3
      end 8h
      """
    expect output_of(input, "--list 9 --plan") == """
       0d 01:00  v2 is deployed
       0d 03:00  v3 is deployed
       0d 03:03  v2 is removable

      Report at 0d 08:00. The census of 0d 07:23 found 6 workflows.
      build  status   machines  asleep  due  starting
      v1     needed          0       6    0         0
      v3     current         8       0    0         0
      Removable: v2
      v1 is kept by 6 workflows:
        c 3.1, started by v1, sleeps until 7d 04:09
        c 2.1, started by v1, sleeps until 7d 02:11
        c 1.1, started by v1, sleeps until 7d 00:02
        p 3, started by v1, sleeps until 2d 04:08
        p 2, started by v1, sleeps until 2d 02:10
        p 1, started by v1, sleeps until 2d 00:02
      Plan:
      v1 is needed until at least 7d 04:09, by c 3.1
        6 workflows: declare v3 continues v1
      For all of them: declare v3 continues v1

      requests made            3
      requests unanswered      0
      requests refused         0
      workflows starting       0
      workflows finished       0
      workflows live           6
      messages sent        5,792
      messages lost            0
      messages repeated        0
      crashes                  0

      """
  })
}

test "a workflow that named its build moves on like any other" with scenarios {
  with_tool(() => {
    input = """
      build v1
      workflow long: sleep 2h, sleep 1w
      workflow w: sleep 1d
      at 0s start 1 long
      at 1h deploy v2 continues v1
      at 4h deploy v3 continues v2
      at 6h start 1 w on v2
      at 8h deploy v4
      end 10h
      """
    expect output_of(input, "--list 9") == """
       0d 01:00  v2 is deployed, and continues v1
       0d 01:03  v1 is removable
       0d 04:00  v3 is deployed, and continues v2
       0d 08:00  v4 is deployed

      Report at 0d 10:00. The census of 0d 09:03 found 2 workflows.
      build  status   machines  asleep  due  starting
      v2     needed          0       1    0         0
      v3     needed          0       1    0         0
      v4     current         8       0    0         0
      Removable: v1
      v2 is kept by 1 workflow:
        long 1, started by v1, sleeps until 7d 02:02
      v3 is kept by 1 workflow:
        w 2, started by v2, sleeps until 1d 06:05

      requests made            2
      requests unanswered      0
      requests refused         0
      workflows starting       0
      workflows finished       0
      workflows live           2
      messages sent        7,206
      messages lost            0
      messages repeated        0
      crashes                  0

      """
  })
}

test "a request for a deploy that's waiting for the registry is unanswered" with scenarios {
  with_tool(() => {
    input = """
      build v1
      workflow w: sleep 1w
      at 1h crash registry for 5h
      at 2h deploy v2
      at 3h start 2 w on v2
      at 4h start 1 w
      end 5h
      """
    expect output_of(input) == """
       0d 01:00  the registry crashes

      Report at 0d 05:00. No census has ended yet.
      The next census is waiting for the registry.
      build  status   machines  asleep  due  starting
      v1     current         8       0    0         0
      Removable: none

      requests made            3
      requests unanswered      2
      requests refused         0
      workflows starting       0
      workflows finished       0
      workflows live           1
      messages sent        2,828
      messages lost            0
      messages repeated        0
      crashes                  1

      """
  })
}

test "a request for a deploy that waited for the registry starts once it's back" with scenarios {
  with_tool(() => {
    input = """
      build v1
      workflow w: sleep 1w
      at 1h crash registry for 5h
      at 2h deploy v2
      at 3h start 2 w on v2
      at 4h start 1 w
      end 9h
      """
    expect output_of(input) == """
       0d 01:00  the registry crashes
       0d 06:00  the registry is back
       0d 06:00  v2 is deployed

      Report at 0d 09:00. The census of 0d 08:08 found 3 workflows.
      build  status   machines  asleep  due  starting
      v1     needed          0       1    0         0
      v2     current         8       2    0         0
      Removable: none
      v1 is kept by 1 workflow:
        w 3, started by v1, sleeps until 7d 04:01

      requests made            3
      requests unanswered      0
      requests refused         0
      workflows starting       0
      workflows finished       0
      workflows live           3
      messages sent        5,538
      messages lost            0
      messages repeated        0
      crashes                  1

      """
  })
}

test "a request keeps the old build that it names until its workflow has finished" with scenarios {
  with_tool(() => {
    input = """
      build v1
      workflow w: sleep 1d
      at 0s start 1 w
      at 1h deploy v2
      at 12h start 1 w on v1
      at 1d6h report
      end 2d
      """
    expect output_of(input) == """
       0d 01:00  v2 is deployed

      Report at 1d 06:00. The census of 1d 05:08 found 1 workflow.
      build  status   machines  asleep  due  starting
      v1     needed          0       1    0         0
      v2     current         8       0    0         0
      Removable: none
      v1 is kept by 1 workflow:
        w 2, started by v1, sleeps until 1d 12:07

       1d 12:48  v1 is removable

      Report at 2d 00:00. The census of 1d 23:38 found 0 workflows.
      build  status   machines  asleep  due  starting
      v2     current         8       0    0         0
      Removable: v1

      requests made             2
      requests unanswered       0
      requests refused          0
      workflows starting        0
      workflows finished        2
      workflows live            0
      messages sent        34,298
      messages lost             0
      messages repeated         0
      crashes                   0

      """
  })
}

// Checks that the command rejects a scenario, and prints nothing but this message.
fn expect_mistake(input: Str, message: Str) {
  expect run_command("", input: input)
    == CommandResult { exit_code: 1, stderr: "retire: {message}\n" }
}

test "a repeated setting is a mistake" with scenarios {
  with_tool(() => {
    two_lines = """
      machines 2
      routers 2
      machines 2
      build a
      end 1h
      """
    expect_mistake(two_lines, "line 3: there's already a `machines` line")

    input = """
      build a
      at 0s faults lose 5%
      at 1m faults lose 9%
      at 2m faults lose 50%, delay 2s, lose 0%
      end 1h
      """
    expect_mistake(input, "line 4: this line already has `lose`")
  })
}

test "`on` has to name a build from above, and come before `over`" with scenarios {
  with_tool(() => {
    input = """
      build v1
      workflow w
      at 0s start 1 w on v2
      at 1h deploy v2
      end 2h
      """
    expect_mistake(input, "line 3: expected a build that's been deployed, but found `v2`")

    misplaced = """
      build v1
      workflow w
      at 0s start 2 w on v1 over 1h
      at 0s start 2 w over 1h on v1
      end 2h
      """
    expect_mistake(misplaced, "line 4: expected the end of the line, but found `on`")
  })
}

test "a request for a removable build is refused, and keeps its number" with scenarios {
  with_tool(() => {
    input = """
      build v1
      workflow w: sleep 1w
      at 1h deploy v2
      at 4h start 3 w on v1
      at 5h start 1 w
      at 6h deploy v3
      at 7h start 1 w on v1
      end 9h
      """
    expect output_of(input) == """
       0d 01:00  v2 is deployed
       0d 01:03  v1 is removable
       0d 04:00  requests for v1 are refused
       0d 06:00  v3 is deployed

      Report at 0d 09:00. The census of 0d 08:08 found 1 workflow.
      build  status   machines  asleep  due  starting
      v2     needed          0       1    0         0
      v3     current         8       0    0         0
      Removable: v1
      v2 is kept by 1 workflow:
        w 4, started by v2, sleeps until 7d 05:01

      requests made            5
      requests unanswered      0
      requests refused         4
      workflows starting       0
      workflows finished       0
      workflows live           1
      messages sent        6,472
      messages lost            0
      messages repeated        0
      crashes                  0

      """
  })
}

test "nothing holds a build for the requests that are yet to come" with scenarios {
  with_tool(() => {
    input = """
      build v1
      workflow trial: sleep 1d
      at 1d deploy v2
      at 1d start 4 trial on v1 over 8d
      end 8d
      """
    expect output_of(input) == """
       1d 00:00  v2 is deployed
       2d 00:58  v1 is removable
       3d 00:00  requests for v1 are refused

      Report at 8d 00:00. The census of 7d 23:58 found 0 workflows.
      build  status   machines  asleep  due  starting
      v2     current         8       0    0         0
      Removable: v1

      requests made              4
      requests unanswered        0
      requests refused           3
      workflows starting         0
      workflows finished         1
      workflows live             0
      messages sent        137,044
      messages lost              0
      messages repeated          0
      crashes                    0

      """
  })
}

test "the timeline has the first refusal for each build" with scenarios {
  with_tool(() => {
    input = """
      build v1
      workflow w: sleep 1d
      at 1d deploy v2
      at 2d deploy v3
      at 3d start 100000 w on v2
      at 4d start 2 w on v1
      end 30d
      """
    expect output_of(input) == """
       1d 00:00  v2 is deployed
       1d 00:03  v1 is removable
       2d 00:00  v3 is deployed
       2d 00:03  v2 is removable
       3d 00:00  requests for v2 are refused
       4d 00:00  requests for v1 are refused

      Report at 30d 00:00. The census of 29d 23:43 found 0 workflows.
      build  status   machines  asleep  due  starting
      v3     current         8       0    0         0
      Removable: v1, v2

      requests made        100,002
      requests unanswered        0
      requests refused     100,002
      workflows starting         0
      workflows finished         0
      workflows live             0
      messages sent        713,804
      messages lost              0
      messages repeated          0
      crashes                    0

      """
  })
}

test "a request is unanswered until its own refusal arrives" with scenarios {
  with_tool(() => {
    input = """
      routers 1
      build v1
      workflow w
      at 1h deploy v2
      at 4h start 1 w on v1
      at 5h crash router 1 for 1d
      at 6h start 2 w on v1
      end 7h
      """
    expect output_of(input) == """
       0d 01:00  v2 is deployed
       0d 01:03  v1 is removable
       0d 04:00  requests for v1 are refused
       0d 05:00  router 1 crashes

      Report at 0d 07:00. The census of 0d 04:18 found 0 workflows.
      The next census is waiting for router 1.
      build  status   machines  asleep  due  starting
      v2     current         8       0    0         0
      Removable: v1

      requests made            3
      requests unanswered      2
      requests refused         1
      workflows starting       0
      workflows finished       0
      workflows live           0
      messages sent        4,822
      messages lost            0
      messages repeated        0
      crashes                  1

      """
  })
}

test "a build that closed as its first request arrived takes the later ones too" with scenarios {
  with_tool(() => {
    input = """
      build v1
      workflow w: sleep 1w
      at 1h deploy v2
      at 1h1m start 40 w on v1 over 36h
      end 2d
      """
    output = output_of(input, "-v")
    expect output.contains(" 0d 01:00  v1 looks unused, and is closed")
    expect output.contains("v1 is kept by 40 workflows:\n")
  })
}

test "requests that waited for a deploy start there, though another deploy came with it"
    with scenarios {
  with_tool(() => {
    input = """
      build v1
      workflow trial: sleep 1w
      at 1d crash registry for 3h
      at 1d1m deploy v2
      at 1d2m start 5 trial on v2
      at 1d2h deploy v3
      end 2d
      """
    for seed in 1..=20 {
      expect output_of(input, "--seed {seed}").contains("v2 is kept by 5 workflows:\n")
    }
  })
}

test "requests that beat their deploy start there, though the next is a minute later"
    with scenarios {
  with_tool(() => {
    input = """
      build v1
      workflow trial: sleep 1w
      at 1d deploy v2
      at 1d start 5 trial on v2
      at 1d1m deploy v3
      end 2d
      """
    expect output_of(input, "--seed 4").contains("v2 is kept by 5 workflows:\n")
  })
}

test "a cluster may have 1,000 routers and 10,000 machines, and no more" with scenarios {
  with_tool(() => {
    too_many_machines = """
      routers 1000
      machines 10001
      build a
      end 1m
      """
    expect_mistake(
      too_many_machines,
      "line 2: expected a number of machines up to 10,000, but found `10001`",
    )

    too_many_routers = """
      routers 1001
      build a
      end 1m
      """
    expect_mistake(
      too_many_routers,
      "line 1: expected a number of routers up to 1,000, but found `1001`",
    )

    largest = """
      routers 1000
      machines 10000
      build a
      end 1m
      """
    expect output_of(largest) == """

      Report at 0d 00:01. No census has ended yet.
      build  status   machines  asleep  due  starting
      a      current     10000       0    0         0
      Removable: none

      requests made             0
      requests unanswered       0
      requests refused          0
      workflows starting        0
      workflows finished        0
      workflows live            0
      messages sent        10,190
      messages lost             0
      messages repeated         0
      crashes                   0

      """
  })
}

test "each `start` line may ask for 1,000,000 workflows, and no more" with scenarios {
  with_tool(() => {
    input = """
      build v1
      workflow w
      at 0s start 1000000 w over 1000000h
      at 10m start 1000000 w over 1000000h
      end 2h30m
      """
    expect output_of(input) == """

      Report at 0d 02:30. The census of 0d 02:08 found 0 workflows.
      build  status   machines  asleep  due  starting
      v1     current         8       0    0         0
      Removable: none

      requests made            6
      requests unanswered      0
      requests refused         0
      workflows starting       0
      workflows finished       6
      workflows live           0
      messages sent        1,818
      messages lost            0
      messages repeated        0
      crashes                  0

      """

    too_many = """
      build v1
      workflow w
      at 0s start 1000001 w over 1000000h
      end 1h
      """
    expect_mistake(
      too_many,
      "line 3: expected a number of workflows up to 1,000,000, but found `1000001`",
    )
  })
}

test "each way of failing has its message and exit code" with scenarios {
  with_tool(() => {
    input = """
      build a
      end soon
      """
    expect_mistake(input, "line 2: expected a time such as 90s or 3d12h, but found `soon`")

    scenarios.write_file("binary", [u8(255)])
    expect run_command("binary")
      == CommandResult { exit_code: 1, stderr: "retire: the scenario isn't UTF-8\n" }
    expect run_command("x")
      == CommandResult { exit_code: 2, stderr: "retire: \"x\": no such file or folder\n" }
    expect run_command("--list -1").exit_code == 2
  })
}
