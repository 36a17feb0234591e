// What --plan adds to a report (rules 9 to 11).
import server/scenarios
import ../main { output_of, with_tool }

const renewals: [u8] = embed "../../examples/renewals.txt"

// The plans that --plan adds. It checks rule 11, and that each report ends with one.
fn plans_of(input: Str, arguments: Str = "") -> Text {
  var plans = "", rest = "", is_in_plan = false
  for line in output_of(input, "--plan {arguments}").lines() {
    is_in_plan = line.starts_with("Plan:") or (is_in_plan and not line.is_empty())
    if is_in_plan { plans.add("{line}\n") } else { rest.add("{line}\n") }
  }

  expect rest == output_of(input, arguments)
  expect plans.count("Plan:") == rest.count("Report at ")
  plans.trim_end()
}

test "a plan's date follows a workflow's future descendants" with scenarios {
  with_tool(() => {
    input = """
      build v1
      workflow receipt: sleep 2d
      workflow invoice: sleep 3d, child receipt
      workflow trial: sleep 4d, child invoice, sleep 1d
      workflow nap: sleep 1w
      at 0s start 2 trial over 4h
      at 5h start 1 nap
      at 1d deploy v2
      at 1d6h start 1 nap
      at 2d deploy v3
      at 3d report
      end 10d
      """
    expect plans_of(input) == """
      Plan:
      v1 is needed until at least 9d 02:01, by trial 2
        3 workflows: declare v3 continues v1
      v2 is needed until at least 8d 06:01, by nap 4
        1 workflow: declare v3 continues v2
      For all of them: declare v3 continues v1, v2
      Plan: none
      """
  })
}

test "a plan doesn't follow a child that could move, until its way out is removable"
    with scenarios {
  with_tool(() => {
    input = """
      build v1
      workflow invoice: sleep 3w
      workflow trial: sleep 1w, child invoice, sleep 1d
      at 0s start 1 trial
      at 1d deploy v2 continues v1
      at 2d deploy v3 continues v2
      at 2d12h report
      at 3d deploy v4
      end 4d
      """
    expect plans_of(input) == """
      Plan:
      v2 is needed until at least 8d 00:01, by trial 1
        1 workflow: declare v3 continues v1
      For all of them: declare v3 continues v1
      Plan:
      v2 is needed until at least 28d 00:01, by trial 1
        1 workflow: declare v4 continues v1
      For all of them: declare v4 continues v1
      """
  })
}

test "a workflow that wakes within an hour needs the build that it's on to be continued"
    with scenarios {
  with_tool(() => {
    input = """
      build v1
      workflow long: sleep 1w
      workflow twice: sleep 36h, sleep 1w
      workflow soon: sleep 3d, sleep 1d
      at 0s start 1 long
      at 1h start 1 twice
      at 2h start 1 soon
      at 1d deploy v2 continues v1
      at 1d1h start 1 long
      at 2d deploy v3
      at 3d report
      end 3d1h30m
      """
    expect plans_of(input, "--list 4") == """
      Plan:
      v2 is needed until at least 8d 13:02, by twice 2
        2 workflows: declare v3 continues v1
        1 workflow: declare v3 continues v1, v2
        1 workflow: declare v3 continues v2
      For all of them: declare v3 continues v1, v2
      Plan:
      v2 is needed until at least 8d 13:02, by twice 2
        2 workflows: declare v3 continues v1, v2
        1 workflow: declare v3 continues v1
        1 workflow: declare v3 continues v2
      For all of them: declare v3 continues v1, v2
      """
  })
}

test "a plan goes by the deploys and declarations since its census" with scenarios {
  with_tool(() => {
    input = """
      build v1
      workflow w: sleep 1w, sleep 1w
      at 0s start 2 w over 2h
      at 1d deploy v2
      at 1d1h start 1 w
      at 2d crash router 1 for 2d
      at 2d1h declare v2 continues v1
      at 2d2h report
      at 2d3h deploy v3
      end 2d4h
      """
    expect plans_of(input) == """
      Plan:
      v1 is needed for now
        2 workflows: already declared
      For all of them: already declared
      Plan:
      v1 is needed for now
        2 workflows: declare v3 continues v1
      v2 is needed until at least 15d 01:01, by w 3
        1 workflow: declare v3 continues v2
      For all of them: declare v3 continues v1, v2
      """
  })
}

test "a due step is dated from the census" with scenarios {
  with_tool(() => {
    input = """
      machines 0
      build v1
      workflow w: work, sleep 2d
      at 0s start 1200 w
      at 1h deploy v2
      at 3h report
      at 4h declare v2 continues v1
      end 6h
      """
    expect plans_of(input) == """
      Plan:
      v1 is needed until at least 2d 02:03, by w 1
        1,200 workflows: declare v2 continues v1
      For all of them: declare v2 continues v1
      Plan:
      v1 is needed for now
        1,200 workflows: already declared
      For all of them: already declared
      """
  })
}

test "a workflow that's starting has no date" with scenarios {
  with_tool(() => {
    input = """
      routers 2
      build v1
      workflow w: sleep 1d
      at 0s faults delay 20s
      at 0s start 1 w
      at 20s crash router 1 for 2d
      at 2d21s deploy v2
      at 2d20m report
      end 2d3h
      """
    expect plans_of(input) == """
      Plan:
      v1 is needed for now
        1 workflow: declare v2 continues v1
      For all of them: declare v2 continues v1
      Plan: none
      """
  })
}

test "the example in README.md has a plan, whatever --list is" with scenarios {
  with_tool(() => {
    input = renewals.utf8_lossy()
    expect plans_of(input, "--list 0") == """
      Plan:
      v1 is needed until at least 23d 23:26, by renewal 27
        27 workflows: declare v4 continues v1
      v3 is needed until at least 24d 11:08, by renewal 40
        13 workflows: declare v4 continues v2
      For all of them: declare v4 continues v1, v2
      Plan: none
      """
  })
}

test "a plan is quick for a sleeper with billions of future descendants" with scenarios {
  with_tool(() => {
    kinds = List.filled_by(36, at => "workflow k{at + 1}: child k{at}, sleep 1h, child k{at}")
    input = """
      build v1
      workflow k0: sleep 1d
      {kinds.join("\n")}
      workflow root: sleep 1w, child k36
      at 0s start 1 root
      at 1h deploy v2
      end 3h
      """
    expect plans_of(input) == """
      Plan:
      v1 is needed until at least 9d 12:01, by root 1
        1 workflow: declare v2 continues v1
      For all of them: declare v2 continues v1
      """
  })
}

test "a plan's date can be later than any time in a scenario" with scenarios {
  with_tool(() => {
    input = """
      build v1
      workflow w: sleep 10000000d, sleep 10000000d
      at 0s start 1 w
      at 1h deploy v2
      end 3h
      """
    expect plans_of(input) == """
      Plan:
      v1 is needed until at least 20000000d 00:01, by w 1
        1 workflow: declare v2 continues v1
      For all of them: declare v2 continues v1
      """
  })
}

test "a plan names the build that a due workflow would move to" with scenarios {
  with_tool(() => {
    input = """
      build v1
      workflow order: work, sleep 3w
      at 0d start 1 order
      at 1d start 100 order
      at 1d10s deploy v2 continues v1
      at 1d20s deploy v3
      at 1d50m report
      at 1d50m declare v3 continues v1, v2
      end 1d3h
      """
    expect output_of(input, "--plan --list 0") == """
       1d 00:00  v2 is deployed, and continues v1
       1d 00:00  v3 is deployed

      Report at 1d 00:50. The census of 1d 00:00 found 101 workflows.
      build  status   machines  asleep  due  starting
      v1     needed          0       0  100         0
      v2     needed          0       1    0         0
      v3     current         8       0    0         0
      Removable: none
      Plan:
      v1 is needed for now
        100 workflows: declare v3 continues v1, v2
      v2 is needed until at least 21d 00:02, by order 1
        1 workflow: declare v3 continues v1
      For all of them: declare v3 continues v1, v2

       1d 00:50  v3 is declared to continue v1, v2
       1d 00:58  v1 is removable
       1d 00:58  v2 is removable

      Report at 1d 03:00. The census of 1d 02:03 found 101 workflows.
      build  status   machines  asleep  due  starting
      v3     current         8     101    0         0
      Removable: v1, v2
      Plan: none

      requests made           101
      requests unanswered       0
      requests refused          0
      workflows starting        0
      workflows finished        0
      workflows live          101
      messages sent        20,116
      messages lost             0
      messages repeated         0
      crashes                   0

      """
  })
}

test "a plan names the newest build that could continue a due workflow, unless the current one can"
    with scenarios {
  with_tool(() => {
    input = """
      machines 0
      build v1
      workflow w: work, sleep 3w
      at 0s start 2 w
      at 1h deploy v2
      at 1h10s start 1 w on v2
      at 2h deploy v3
      at 2h10s start 1 w on v3
      at 3h deploy v4
      at 4h declare v2 continues v1
      at 4h declare v3 continues v1
      at 5h report
      at 6h declare v4 continues v1
      end 7h
      """
    expect output_of(input, "--plan --list 0") == """
       0d 01:00  v2 is deployed
       0d 02:00  v3 is deployed
       0d 03:00  v4 is deployed
       0d 04:00  v2 is declared to continue v1
       0d 04:00  v3 is declared to continue v1

      Report at 0d 05:00. The census of 0d 04:03 found 4 workflows.
      build  status   machines  asleep  due  starting
      v1     needed          0       0    2         0
      v2     needed          0       0    1         0
      v3     needed          0       0    1         0
      v4     current         0       0    0         0
      Removable: none
      Plan:
      v1 is needed for now
        2 workflows: declare v4 continues v1, v3
      v2 is needed until at least 21d 04:03, by w 3
        1 workflow: declare v4 continues v2
      v3 is needed until at least 21d 04:03, by w 4
        1 workflow: declare v4 continues v3
      For all of them: declare v4 continues v1, v2, v3

       0d 06:00  v4 is declared to continue v1

      Report at 0d 07:00. The census of 0d 06:03 found 4 workflows.
      build  status   machines  asleep  due  starting
      v1     needed          0       0    2         0
      v2     needed          0       0    1         0
      v3     needed          0       0    1         0
      v4     current         0       0    0         0
      Removable: none
      Plan:
      v1 is needed for now
        2 workflows: already declared
      v2 is needed until at least 21d 06:03, by w 3
        1 workflow: declare v4 continues v2
      v3 is needed until at least 21d 06:03, by w 4
        1 workflow: declare v4 continues v3
      For all of them: declare v4 continues v2, v3

      requests made          4
      requests unanswered    0
      requests refused       0
      workflows starting     0
      workflows finished     0
      workflows live         4
      messages sent        304
      messages lost          0
      messages repeated      0
      crashes                0

      """
  })
}

test "a plan can name a closed build, and a later plan names where the workflows went"
    with scenarios {
  with_tool(() => {
    // v3 is closed, so the orders go to v2, which their line in the first plan leaves out.
    input = """
      build v1
      workflow order: work, sleep 3w
      workflow hold: sleep 5w
      at 0d start 1 hold
      at 1h deploy v2
      at 1h2m start 1 hold on v2
      at 2h deploy v3
      at 3h deploy v4
      at 3h1m start 1 hold on v3
      at 1d start 100 order on v1
      at 1d10s declare v2 continues v1
      at 1d10s declare v3 continues v1
      at 1d50m report
      at 1d50m declare v4 continues v1, v3
      end 1d3h
      """
    expect output_of(input, "--plan --list 0") == """
       0d 01:00  v2 is deployed
       0d 02:00  v3 is deployed
       0d 03:00  v4 is deployed
       1d 00:00  v2 is declared to continue v1
       1d 00:00  v3 is declared to continue v1

      Report at 1d 00:50. The census of 1d 00:03 found 103 workflows.
      build  status   machines  asleep  due  starting
      v1     needed          0       0  100         0
      v2     needed          0       2    0         0
      v3     needed          0       1    0         0
      v4     current         8       0    0         0
      Removable: none
      Plan:
      v1 is needed for now
        100 workflows: declare v4 continues v1, v3
      v2 is needed until at least 35d 01:05, by hold 2
        1 workflow: declare v4 continues v1
        1 workflow: declare v4 continues v2
      v3 is needed until at least 35d 03:02, by hold 3
        1 workflow: declare v4 continues v3
      For all of them: declare v4 continues v1, v2, v3

       1d 00:50  v4 is declared to continue v1, v3
       1d 00:53  v3 is removable
       1d 00:58  v1 is removable

      Report at 1d 03:00. The census of 1d 02:03 found 103 workflows.
      build  status   machines  asleep  due  starting
      v2     needed          0     101    0         0
      v4     current         8       2    0         0
      Removable: v1, v3
      Plan:
      v2 is needed until at least 35d 01:05, by hold 2
        101 workflows: declare v4 continues v2
      For all of them: declare v4 continues v2

      requests made           103
      requests unanswered       0
      requests refused          0
      workflows starting        0
      workflows finished        0
      workflows live          103
      messages sent        20,192
      messages lost             0
      messages repeated         0
      crashes                   0

      """
  })
}
