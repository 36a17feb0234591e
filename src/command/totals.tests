// Which row of the closing totals a workflow is in (rule 8).
import server/scenarios
import ../main { output_of, with_tool }

test "the totals have the workflows that wait for their owner" with scenarios {
  with_tool(() => {
    input = """
      build a
      workflow w: sleep 1w
      at 0s crash router 2 for 1d
      at 1m start 9 w
      end 3h
      """
    expect output_of(input) == """
       0d 00:00  router 2 crashes

      Report at 0d 03:00. No census has ended yet.
      The next census is waiting for router 2.
      build  status   machines  asleep  due  starting
      a      current         8       0    0         0
      Removable: none

      requests made            9
      requests unanswered      3
      requests refused         0
      workflows starting       2
      workflows finished       0
      workflows live           4
      messages sent        2,329
      messages lost            0
      messages repeated        0
      crashes                  1

      """
  })
}

test "the totals have a child that waits for its owner" with scenarios {
  with_tool(() => {
    input = """
      routers 2
      machines 2
      build a
      workflow c: sleep 1w
      workflow p: work, sleep 2h, child c, sleep 1w
      at 0s start 1 p
      at 1h crash router 1 for 1d
      end 6h
      """
    expect output_of(input) == """
       0d 01:00  router 1 crashes

      Report at 0d 06:00. No census has ended yet.
      The next census is waiting for router 1.
      build  status   machines  asleep  due  starting
      a      current         2       0    0         0
      Removable: none

      requests made            1
      requests unanswered      0
      requests refused         0
      workflows starting       1
      workflows finished       0
      workflows live           1
      messages sent        1,214
      messages lost            0
      messages repeated        0
      crashes                  1

      """
  })
}

test "a workflow that has begun isn't starting, though its start is unacknowledged" with scenarios {
  with_tool(() => {
    input = """
      routers 2
      machines 1
      build a
      workflow w: sleep 1w
      at 0s faults delay 1h
      at 0s start 1 w
      end 18m
      """
    expect output_of(input) == """

      Report at 0d 00:18. No census has ended yet.
      build  status   machines  asleep  due  starting
      a      current         1       0    0         0
      Removable: none

      requests made         1
      requests unanswered   1
      requests refused      0
      workflows starting    0
      workflows finished    0
      workflows live        1
      messages sent        41
      messages lost         0
      messages repeated     0
      crashes               0

      """
  })
}
