// Requests that name their build with `on`, and start there (rule 12).
import server/scenarios
import ../main { output_of, with_tool }

test "a request starts on the build that it names, and is numbered with the rest" with scenarios {
  with_tool(() => {
    input = """
      build v1
      workflow w: sleep 1w
      at 0s start 1 w
      at 1h deploy v2
      at 2h start 2 w on v1
      at 3h start 1 w
      at 4h start 1 w on v2
      end 7h
      """
    expect output_of(input, "--list 9") == """
       0d 01:00  v2 is deployed

      Report at 0d 07:00. The census of 0d 06:23 found 5 workflows.
      build  status   machines  asleep  due  starting
      v1     needed          0       3    0         0
      v2     current         8       2    0         0
      Removable: none
      v1 is kept by 3 workflows:
        w 3, started by v1, sleeps until 7d 02:05
        w 2, started by v1, sleeps until 7d 02:05
        w 1, started by v1, sleeps until 7d 00:01

      requests made            5
      requests unanswered      0
      requests refused         0
      workflows starting       0
      workflows finished       0
      workflows live           5
      messages sent        5,046
      messages lost            0
      messages repeated        0
      crashes                  0

      """
  })
}

test "`on` holds for each request and its children, whatever is deployed meanwhile" with scenarios {
  with_tool(() => {
    input = """
      build v1
      workflow c: sleep 1w
      workflow p: child c, sleep 2d
      at 0s start 3 p on v1 over 6h
      at 1h deploy v2
      at 3h deploy v3
      end 8h
      """
    expect output_of(input, "--list 9 --plan") == """
       0d 01:00  v2 is deployed
       0d 03:00  v3 is deployed
       0d 03:03  v2 is removable

      Report at 0d 08:00. The census of 0d 07:23 found 6 workflows.
      build  status   machines  asleep  due  starting
      v1     needed          0       6    0         0
      v3     current         8       0    0         0
      Removable: v2
      v1 is kept by 6 workflows:
        c 3.1, started by v1, sleeps until 7d 04:09
        c 2.1, started by v1, sleeps until 7d 02:11
        c 1.1, started by v1, sleeps until 7d 00:02
        p 3, started by v1, sleeps until 2d 04:08
        p 2, started by v1, sleeps until 2d 02:10
        p 1, started by v1, sleeps until 2d 00:02
      Plan:
      v1 is needed until at least 7d 04:09, by c 3.1
        6 workflows: declare v3 continues v1
      For all of them: declare v3 continues v1

      requests made            3
      requests unanswered      0
      requests refused         0
      workflows starting       0
      workflows finished       0
      workflows live           6
      messages sent        5,792
      messages lost            0
      messages repeated        0
      crashes                  0

      """
  })
}

test "a workflow that named its build moves on like any other" with scenarios {
  with_tool(() => {
    input = """
      build v1
      workflow long: sleep 2h, sleep 1w
      workflow w: sleep 1d
      at 0s start 1 long
      at 1h deploy v2 continues v1
      at 4h deploy v3 continues v2
      at 6h start 1 w on v2
      at 8h deploy v4
      end 10h
      """
    expect output_of(input, "--list 9") == """
       0d 01:00  v2 is deployed, and continues v1
       0d 01:03  v1 is removable
       0d 04:00  v3 is deployed, and continues v2
       0d 08:00  v4 is deployed

      Report at 0d 10:00. The census of 0d 09:03 found 2 workflows.
      build  status   machines  asleep  due  starting
      v2     needed          0       1    0         0
      v3     needed          0       1    0         0
      v4     current         8       0    0         0
      Removable: v1
      v2 is kept by 1 workflow:
        long 1, started by v1, sleeps until 7d 02:02
      v3 is kept by 1 workflow:
        w 2, started by v2, sleeps until 1d 06:05

      requests made            2
      requests unanswered      0
      requests refused         0
      workflows starting       0
      workflows finished       0
      workflows live           2
      messages sent        7,206
      messages lost            0
      messages repeated        0
      crashes                  0

      """
  })
}

test "a request for a deploy that's waiting for the registry is unanswered" with scenarios {
  with_tool(() => {
    input = """
      build v1
      workflow w: sleep 1w
      at 1h crash registry for 5h
      at 2h deploy v2
      at 3h start 2 w on v2
      at 4h start 1 w
      end 5h
      """
    expect output_of(input) == """
       0d 01:00  the registry crashes

      Report at 0d 05:00. No census has ended yet.
      The next census is waiting for the registry.
      build  status   machines  asleep  due  starting
      v1     current         8       0    0         0
      Removable: none

      requests made            3
      requests unanswered      2
      requests refused         0
      workflows starting       0
      workflows finished       0
      workflows live           1
      messages sent        2,828
      messages lost            0
      messages repeated        0
      crashes                  1

      """
  })
}

test "a request for a deploy that waited for the registry starts once it's back" with scenarios {
  with_tool(() => {
    input = """
      build v1
      workflow w: sleep 1w
      at 1h crash registry for 5h
      at 2h deploy v2
      at 3h start 2 w on v2
      at 4h start 1 w
      end 9h
      """
    expect output_of(input) == """
       0d 01:00  the registry crashes
       0d 06:00  the registry is back
       0d 06:00  v2 is deployed

      Report at 0d 09:00. The census of 0d 08:08 found 3 workflows.
      build  status   machines  asleep  due  starting
      v1     needed          0       1    0         0
      v2     current         8       2    0         0
      Removable: none
      v1 is kept by 1 workflow:
        w 3, started by v1, sleeps until 7d 04:01

      requests made            3
      requests unanswered      0
      requests refused         0
      workflows starting       0
      workflows finished       0
      workflows live           3
      messages sent        5,538
      messages lost            0
      messages repeated        0
      crashes                  1

      """
  })
}

test "a request keeps the old build that it names until its workflow has finished" with scenarios {
  with_tool(() => {
    input = """
      build v1
      workflow w: sleep 1d
      at 0s start 1 w
      at 1h deploy v2
      at 12h start 1 w on v1
      at 1d6h report
      end 2d
      """
    expect output_of(input) == """
       0d 01:00  v2 is deployed

      Report at 1d 06:00. The census of 1d 05:08 found 1 workflow.
      build  status   machines  asleep  due  starting
      v1     needed          0       1    0         0
      v2     current         8       0    0         0
      Removable: none
      v1 is kept by 1 workflow:
        w 2, started by v1, sleeps until 1d 12:07

       1d 12:48  v1 is removable

      Report at 2d 00:00. The census of 1d 23:38 found 0 workflows.
      build  status   machines  asleep  due  starting
      v2     current         8       0    0         0
      Removable: v1

      requests made             2
      requests unanswered       0
      requests refused          0
      workflows starting        0
      workflows finished        2
      workflows live            0
      messages sent        34,298
      messages lost             0
      messages repeated         0
      crashes                   0

      """
  })
}

test "a build that closed as its first request arrived takes the later ones too" with scenarios {
  with_tool(() => {
    input = """
      build v1
      workflow w: sleep 1w
      at 1h deploy v2
      at 1h1m start 40 w on v1 over 36h
      end 2d
      """
    output = output_of(input, "-v")
    expect output.contains(" 0d 01:00  v1 looks unused, and is closed")
    expect output.contains("v1 is kept by 40 workflows:\n")
  })
}

test "requests that waited for a deploy start there, though another deploy came with it"
    with scenarios {
  with_tool(() => {
    input = """
      build v1
      workflow trial: sleep 1w
      at 1d crash registry for 3h
      at 1d1m deploy v2
      at 1d2m start 5 trial on v2
      at 1d2h deploy v3
      end 2d
      """
    for seed in 1..=20 {
      expect output_of(input, "--seed {seed}").contains("v2 is kept by 5 workflows:\n")
    }
  })
}

test "requests that beat their deploy start there, though the next is a minute later"
    with scenarios {
  with_tool(() => {
    input = """
      build v1
      workflow trial: sleep 1w
      at 1d deploy v2
      at 1d start 5 trial on v2
      at 1d1m deploy v3
      end 2d
      """
    expect output_of(input, "--seed 4").contains("v2 is kept by 5 workflows:\n")
  })
}

test "requests for a closed build start there, while a router holds up the census" with scenarios {
  with_tool(() => {
    input = """
      machines 2
      build v1
      workflow w: sleep 2h
      at 1h deploy v2
      at 1h1m crash router 3 for 30m
      at 1h10m start 2 w on v1
      at 1h11m report
      at 2h report
      end 5h
      """
    expect output_of(input, "--verbose") == """
       0d 01:00  v2 is deployed
       0d 01:00  v1 looks unused, and is closed to other builds' workflows
       0d 01:01  router 3 crashes
       0d 01:03  machine 1 moves from v1 to v2
       0d 01:04  machine 2 moves from v1 to v2

      Report at 0d 01:11. The census of 0d 01:00 found 0 workflows.
      The next census is waiting for router 1, router 2, router 3.
      build  status    machines  asleep  due  starting
      v1     checking         0       0    0         0
      v2     current          2       0    0         0
      Removable: none

       0d 01:19  machine 2 moves from v2 to v1
       0d 01:24  machine 2 moves from v1 to v2
       0d 01:31  router 3 is back
       0d 01:39  machine 2 moves from v2 to v1
       0d 01:44  machine 2 moves from v1 to v2

      Report at 0d 02:00. The census of 0d 01:13 to 0d 01:32 found 0 workflows.
      build  status    machines  asleep  due  starting
      v1     checking         0       0    0         0
      v2     current          2       0    0         0
      Removable: none

       0d 03:24  machine 2 moves from v2 to v1
       0d 03:29  machine 2 moves from v1 to v2
       0d 03:49  machine 2 moves from v2 to v1
       0d 03:54  machine 2 moves from v1 to v2
       0d 04:53  v1 is removable

      Report at 0d 05:00. The census of 0d 04:53 found 0 workflows.
      build  status   machines  asleep  due  starting
      v2     current         2       0    0         0
      Removable: v1

      requests made            2
      requests unanswered      0
      requests refused         0
      workflows starting       0
      workflows finished       2
      workflows live           0
      messages sent        1,105
      messages lost            0
      messages repeated        0
      crashes                  1

      """
  })
}
