// Mistakes in a scenario or a command line, and the limits on a scenario.
import server/scenarios { CommandResult, run_command }
import ../main { output_of, with_tool }

// Checks that the command rejects a scenario, and prints nothing but this message.
fn expect_mistake(input: Str, message: Str) {
  expect run_command("", input: input)
    == CommandResult { exit_code: 1, stderr: "retire: {message}\n" }
}

test "each way of failing has its message and exit code" with scenarios {
  with_tool(() => {
    input = """
      build a
      end soon
      """
    expect_mistake(input, "line 2: expected a time such as 90s or 3d12h, but found `soon`")

    scenarios.write_file("binary", [u8(255)])
    expect run_command("binary")
      == CommandResult { exit_code: 1, stderr: "retire: the scenario isn't UTF-8\n" }
    expect run_command("x")
      == CommandResult { exit_code: 2, stderr: "retire: \"x\": no such file or folder\n" }
    expect run_command("--list -1").exit_code == 2
  })
}

test "a repeated setting is a mistake" with scenarios {
  with_tool(() => {
    two_lines = """
      machines 2
      routers 2
      machines 2
      build a
      end 1h
      """
    expect_mistake(two_lines, "line 3: there's already a `machines` line")

    input = """
      build a
      at 0s faults lose 5%
      at 1m faults lose 9%
      at 2m faults lose 50%, delay 2s, lose 0%
      end 1h
      """
    expect_mistake(input, "line 4: this line already has `lose`")
  })
}

test "`on` has to name a build from above, and come before `over`" with scenarios {
  with_tool(() => {
    input = """
      build v1
      workflow w
      at 0s start 1 w on v2
      at 1h deploy v2
      end 2h
      """
    expect_mistake(input, "line 3: expected a build that's been deployed, but found `v2`")

    misplaced = """
      build v1
      workflow w
      at 0s start 2 w on v1 over 1h
      at 0s start 2 w over 1h on v1
      end 2h
      """
    expect_mistake(misplaced, "line 4: expected the end of the line, but found `on`")
  })
}

test "a cluster may have 1,000 routers and 10,000 machines, and no more" with scenarios {
  with_tool(() => {
    too_many_machines = """
      routers 1000
      machines 10001
      build a
      end 1m
      """
    expect_mistake(
      too_many_machines,
      "line 2: expected a number of machines up to 10,000, but found `10001`",
    )

    too_many_routers = """
      routers 1001
      build a
      end 1m
      """
    expect_mistake(
      too_many_routers,
      "line 1: expected a number of routers up to 1,000, but found `1001`",
    )

    largest = """
      routers 1000
      machines 10000
      build a
      end 1m
      """
    expect output_of(largest) == """

      Report at 0d 00:01. No census has ended yet.
      build  status   machines  asleep  due  starting
      a      current     10000       0    0         0
      Removable: none

      requests made             0
      requests unanswered       0
      requests refused          0
      workflows starting        0
      workflows finished        0
      workflows live            0
      messages sent        10,190
      messages lost             0
      messages repeated         0
      crashes                   0

      """
  })
}

test "each `start` line may ask for 1,000,000 workflows, and no more" with scenarios {
  with_tool(() => {
    input = """
      build v1
      workflow w
      at 0s start 1000000 w over 1000000h
      at 10m start 1000000 w over 1000000h
      end 2h30m
      """
    expect output_of(input) == """

      Report at 0d 02:30. The census of 0d 02:08 found 0 workflows.
      build  status   machines  asleep  due  starting
      v1     current         8       0    0         0
      Removable: none

      requests made            6
      requests unanswered      0
      requests refused         0
      workflows starting       0
      workflows finished       6
      workflows live           0
      messages sent        1,818
      messages lost            0
      messages repeated        0
      crashes                  0

      """

    too_many = """
      build v1
      workflow w
      at 0s start 1000001 w over 1000000h
      end 1h
      """
    expect_mistake(
      too_many,
      "line 3: expected a number of workflows up to 1,000,000, but found `1000001`",
    )
  })
}

test "a missing file is an error, even with a scenario on standard input" with scenarios {
  with_tool(() => {
    input = """
      build v1
      end 1h
      """
    expect run_command("missing.txt", input: input)
      == CommandResult { exit_code: 2, stderr: "retire: \"missing.txt\": no such file or folder\n" }
  })
}
