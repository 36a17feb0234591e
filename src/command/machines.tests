// How machines are divided among the builds (rule 5).
import server/scenarios
import ../main { output_of, with_tool }

test "builds with steps due share the machines in proportion to their backlogs" with scenarios {
  with_tool(() => {
    input = """
      build a
      workflow nap: sleep 10h, work, work, work, work, work, work, work, work, work
      at 0m start 300 nap
      at 10m deploy b
      at 20m start 100 nap
      at 30m deploy c
      at 12h report
      end 1d
      """
    expect output_of(input, "--list 1") == """
       0d 00:10  b is deployed
       0d 00:30  c is deployed

      Report at 0d 12:00. The census of 0d 11:18 found 400 workflows.
      build  status   machines  asleep  due  starting
      a      needed          6       0  300         0
      b      needed          2       0  100         0
      c      current         0       0    0         0
      Removable: none
      a is kept by 300 workflows:
        nap 1, started by a, has a step due
        and 299 more
      b is kept by 100 workflows:
        nap 301, started by b, has a step due
        and 99 more

       0d 18:58  a is removable
       0d 18:58  b is removable

      Report at 1d 00:00. The census of 0d 23:18 found 0 workflows.
      build  status   machines  asleep  due  starting
      c      current         8       0    0         0
      Removable: a, b

      requests made           400
      requests unanswered       0
      requests refused          0
      workflows starting        0
      workflows finished      400
      workflows live            0
      messages sent        27,612
      messages lost             0
      messages repeated         0
      crashes                   0

      """
  })
}

test "an old build gets a machine that's up, despite late answers from one that's down"
    with scenarios {
  with_tool(() => {
    input = """
      machines 3
      build v1
      workflow nap: sleep 2d1h
      at 0d start 1 nap
      at 1h deploy v2
      at 1d faults repeat 50%, stall 50% for 12h
      at 2d faults none
      at 2d crash machine 3 for 3d
      end 2d4h
      """
    expect output_of(input, "--seed 5 -v") == """
       0d 01:00  v2 is deployed
       0d 01:01  machine 3 moves from v1 to v2
       0d 01:01  machine 1 moves from v1 to v2
       0d 01:01  machine 2 moves from v1 to v2
       2d 00:00  machine 3 crashes
       2d 01:06  machine 2 moves from v2 to v1
       2d 01:16  machine 2 moves from v1 to v2
       2d 01:56  v1 looks unused, and is closed to other builds' workflows
       2d 02:01  v1 is removable

      Report at 2d 04:00. The census of 2d 03:06 found 0 workflows.
      build  status   machines  asleep  due  starting
      v2     current         2       0    0         0
      Removable: v1

      requests made             1
      requests unanswered       0
      requests refused          0
      workflows starting        0
      workflows finished        1
      workflows live            0
      messages sent        15,490
      messages lost             0
      messages repeated     3,735
      crashes                   1

      """
  })
}

test "an old build gets a machine that's up, despite late polls from one that's down"
    with scenarios {
  with_tool(() => {
    input = """
      routers 1
      build v1
      workflow nap: sleep 2d1h
      at 0d start 1 nap
      at 1d faults repeat 50%, stall 50% for 12h
      at 2d faults none
      at 2d crash machine 1 for 3d
      at 2d deploy v2
      end 2d4h
      """
    expect output_of(input, "--seed 30 -v") == """
       2d 00:00  machine 1 crashes
       2d 00:00  v2 is deployed
       2d 00:00  machine 2 moves from v1 to v2
       2d 00:00  machine 6 moves from v1 to v2
       2d 00:00  machine 3 moves from v1 to v2
       2d 00:01  machine 8 moves from v1 to v2
       2d 00:01  machine 4 moves from v1 to v2
       2d 00:01  machine 7 moves from v1 to v2
       2d 00:01  machine 5 moves from v1 to v2
       2d 01:11  machine 8 moves from v2 to v1
       2d 01:21  machine 8 moves from v1 to v2
       2d 02:05  v1 looks unused, and is closed to other builds' workflows
       2d 02:10  v1 is removable

      Report at 2d 04:00. The census of 2d 03:15 found 0 workflows.
      build  status   machines  asleep  due  starting
      v2     current         7       0    0         0
      Removable: v1

      requests made             1
      requests unanswered       0
      requests refused          0
      workflows starting        0
      workflows finished        1
      workflows live            0
      messages sent        36,322
      messages lost             0
      messages repeated     8,502
      crashes                   1

      """
  })
}

test "an old build's workflows finish while every message takes hours" with scenarios {
  with_tool(() => {
    input = """
      build v1
      workflow w: sleep 1d, work
      at 0d start 5 w
      at 1h deploy v2
      at 2h faults delay 6h
      end 3d
      """
    expect output_of(input, "--seed 2") == """
       0d 01:00  v2 is deployed
       1d 14:44  v1 is removable

      Report at 3d 00:00. The census of 2d 17:53 to 2d 19:14 found 0 workflows.
      The next census is waiting for router 3.
      build  status   machines  asleep  due  starting
      v2     current         8       0    0         0
      Removable: v1

      requests made             5
      requests unanswered       0
      requests refused          0
      workflows starting        0
      workflows finished        5
      workflows live            0
      messages sent        53,763
      messages lost             0
      messages repeated         0
      crashes                   0

      """
  })
}
