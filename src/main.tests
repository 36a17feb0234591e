// These tests run the real main on a simulated machine.
import server/scenarios { CommandResult, run_command }

const renewals: [u8] = embed "../examples/renewals.txt"
const renewals_output: [u8] = embed "../test/renewals.out"

fn with_tool(scene: fn()) { scenarios.run(main, autostart: false, scene) }

fn output_of(arguments: Str, lines: [Str]) -> Text {
  ran = run_command(arguments, input: lines.join("\n"))
  expect ran.exit_code == 0 and ran.stderr == ""
  ran.stdout
}

test "the example in README.md" with scenarios {
  with_tool(() => {
    scenarios.write_file("in", renewals)
    expect run_command("in") == CommandResult { stdout: renewals_output.utf8_lossy() }
  })
}

test "a report shows due steps, and builds that await a census" with scenarios {
  with_tool(() => {
    // With no machines, the workflows stay due.
    output = output_of("", [
      "routers 2",
      "machines 0",
      "build a",
      "workflow job",
      "at 0m start 2 job",
      "at 10m deploy b",
      "at 30m crash registry for 1m",
      "at 30m deploy c",
      "end 31m",
    ])
    expect output.contains("a      needed           0       0    2         0\n")
    expect output.contains("b      checking         0       0    0         0\n")
    expect output.contains("c      current          0       0    0         0\n")
    expect output.contains("  job 1, started by a, has a step due\n")
  })
}

test "a report names a workflow whose start is unacknowledged" with scenarios {
  with_tool(() => {
    // Router 2 would own the workflow. Router 1 takes its tally while router 2 is down.
    lines = [
      "routers 2",
      "build a",
      "workflow job",
      "at 0m crash router 2 for 10m",
      "at 0m start 1 job",
      "at 1m deploy b",
      "end 20m",
    ]
    output = output_of("", lines)
    expect output.contains("  job 1, started by a, has an unacknowledged start\n")
    expect output.contains("Removable: none\n")
  })
}

test "a report says which routers are holding up the census" with scenarios {
  with_tool(() => {
    output = output_of("", ["build a", "at 0h crash router 2 for 9h", "at 1h deploy b", "end 5h"])
    expect output.contains("No census has ended yet.\nThe next census is waiting for router 2.\n")
  })
}

test "a report doesn't blame the routers while the registry is down" with scenarios {
  with_tool(() => {
    output = output_of("", ["build a", "at 1h deploy b", "at 1h crash registry for 1d", "end 5h"])
    expect output.contains("The next census is waiting for the registry.\n")
  })
}

test "a census that a router held up is dated from its first tally" with scenarios {
  with_tool(() => {
    // Routers 1 and 3 take their tallies at about 2h, and so know nothing of the leases.
    output = output_of("", [
      "build a",
      "workflow nap: sleep 1d",
      "workflow lease: sleep 5w",
      "at 0m start 30 nap",
      "at 1h crash router 2 for 3d",
      "at 2h deploy b",
      "at 2d start 90 lease",
      "end 3d1h30m",
    ])
    expect output.contains("The census of 0d 02:00 to 3d 01:01 found 30 workflows.\n")
  })
}

test "a report before the first census doesn't make one up" with scenarios {
  with_tool(() => {
    output = output_of("", ["build a", "workflow nap: sleep 1d", "at 0m start 30 nap", "end 55m"])
    expect output.contains("Report at 0d 00:55. No census has ended yet.\n")
  })
}

test "a scripted outage has both its lines when random ones overlap it" with scenarios {
  with_tool(() => {
    output = output_of("", [
      "routers 1",
      "machines 0",
      "build a",
      "at 0m faults crash every 1h for 2h",
      "at 5h crash router 1 for 10m",
      "at 20h faults none",
      "end 1d",
    ])
    expect output.starts_with(" 0d 05:00  router 1 crashes\n")
    expect output.count("router 1 is back") == 1
  })
}

test "workflows that start a minute after a deploy don't keep the old build" with scenarios {
  with_tool(() => {
    lines = ["build v1", "workflow w: sleep 4w", "at 1d deploy v2", "at 1d1m start 5 w", "end 2d"]
    for seed in 1..=40 {
      output = output_of("--seed {seed}", lines)
      expect output.contains("\nv2     current         8       5    0         0\nRemovable: v1\n")
    }
  })
}

test "the totals have the workflows that wait for their owner" with scenarios {
  with_tool(() => {
    output = output_of("", [
      "build a",
      "workflow w: sleep 1w",
      "at 0s crash router 2 for 1d",
      "at 1m start 9 w",
      "end 3h",
    ])
    expect output == """
       0d 00:00  router 2 crashes

      Report at 0d 03:00. No census has ended yet.
      The next census is waiting for router 2.
      build  status   machines  asleep  due  starting
      a      current         8       0    0         0
      Removable: none

      requests made            9
      requests unanswered      3
      workflows starting       2
      workflows finished       0
      workflows live           4
      messages sent        2,329
      messages lost            0
      messages repeated        0
      crashes                  1

      """
  })
}

test "the totals have a child that waits for its owner" with scenarios {
  with_tool(() => {
    output = output_of("", [
      "routers 2",
      "machines 2",
      "build a",
      "workflow c: sleep 1w",
      "workflow p: work, sleep 2h, child c, sleep 1w",
      "at 0s start 1 p",
      "at 1h crash router 1 for 1d",
      "end 6h",
    ])
    expect output == """
       0d 01:00  router 1 crashes

      Report at 0d 06:00. No census has ended yet.
      The next census is waiting for router 1.
      build  status   machines  asleep  due  starting
      a      current         2       0    0         0
      Removable: none

      requests made            1
      requests unanswered      0
      workflows starting       1
      workflows finished       0
      workflows live           1
      messages sent        1,214
      messages lost            0
      messages repeated        0
      crashes                  1

      """
  })
}

test "a workflow that has begun isn't starting, though its start is unacknowledged" with scenarios {
  with_tool(() => {
    output = output_of("", [
      "routers 2",
      "machines 1",
      "build a",
      "workflow w: sleep 1w",
      "at 0s faults delay 1h",
      "at 0s start 1 w",
      "end 18m",
    ])
    expect output == """

      Report at 0d 00:18. No census has ended yet.
      build  status   machines  asleep  due  starting
      a      current         1       0    0         0
      Removable: none

      requests made         1
      requests unanswered   1
      workflows starting    0
      workflows finished    0
      workflows live        1
      messages sent        41
      messages lost         0
      messages repeated     0
      crashes               0

      """
  })
}

test "--list says how many workflows are named, and --verbose adds the details" with scenarios {
  with_tool(() => {
    lines = ["build a", "workflow nap: sleep 1d", "at 0m start 2 nap", "at 1h deploy b", "end 3h"]
    expect not output_of("--list 0", lines).contains("kept by")
    expect output_of("--list 1", lines).contains("  and 1 more\n")
    expect output_of("--list 2", lines).count(", started by a, sleeps until 1d 00:0") == 2
    expect not output_of("", lines).contains("moves")
    expect output_of("-v", lines).count(" moves from a to b\n") == 8
    expect output_of("-v --seed 2", lines) != output_of("-v", lines)
  })
}

fn refusal(message: Str) -> CommandResult {
  CommandResult { exit_code: 1, stderr: "retire: {message}\n" }
}

test "a repeated setting is a mistake" with scenarios {
  with_tool(() => {
    expect run_command("", input: "machines 2\nrouters 2\nmachines 2\nbuild a\nend 1h\n")
      == refusal("line 3: there's already a `machines` line")

    input = """
      build a
      at 0s faults lose 5%
      at 1m faults lose 9%
      at 2m faults lose 50%, delay 2s, lose 0%
      end 1h
      """
    expect run_command("", input: input) == refusal("line 4: this line already has `lose`")
  })
}

test "a cluster may have 1,000 routers and 10,000 machines, and no more" with scenarios {
  with_tool(() => {
    expect run_command("", input: "routers 1000\nmachines 10001\nbuild a\nend 1m\n")
      == refusal("line 2: expected a number of machines up to 10,000, but found `10001`")
    expect run_command("", input: "routers 1001\nbuild a\nend 1m\n")
      == refusal("line 1: expected a number of routers up to 1,000, but found `1001`")
    expect output_of("", ["routers 1000", "machines 10000", "build a", "end 1m"]) == """

      Report at 0d 00:01. No census has ended yet.
      build  status   machines  asleep  due  starting
      a      current     10000       0    0         0
      Removable: none

      requests made             0
      requests unanswered       0
      workflows starting        0
      workflows finished        0
      workflows live            0
      messages sent        10,190
      messages lost             0
      messages repeated         0
      crashes                   0

      """
  })
}

test "each way of failing has its message and exit code" with scenarios {
  with_tool(() => {
    expect run_command("", input: "build a\nend soon") == CommandResult {
      exit_code: 1,
      stderr: "retire: line 2: expected a time such as 90s or 3d12h, but found `soon`\n",
    }

    scenarios.write_file("binary", [u8(255)])
    expect run_command("binary")
      == CommandResult { exit_code: 1, stderr: "retire: the scenario isn't UTF-8\n" }
    expect run_command("x")
      == CommandResult { exit_code: 2, stderr: "retire: \"x\": no such file or folder\n" }
    expect run_command("--list -1").exit_code == 2
  })
}
