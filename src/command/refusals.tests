// Requests that name a removable build, and are refused (rule 13).
import server/scenarios
import ../main { output_of, with_tool }

test "a request for a removable build is refused, and keeps its number" with scenarios {
  with_tool(() => {
    input = """
      build v1
      workflow w: sleep 1w
      at 1h deploy v2
      at 4h start 3 w on v1
      at 5h start 1 w
      at 6h deploy v3
      at 7h start 1 w on v1
      end 9h
      """
    expect output_of(input) == """
       0d 01:00  v2 is deployed
       0d 01:03  v1 is removable
       0d 04:00  requests for v1 are refused
       0d 06:00  v3 is deployed

      Report at 0d 09:00. The census of 0d 08:08 found 1 workflow.
      build  status   machines  asleep  due  starting
      v2     needed          0       1    0         0
      v3     current         8       0    0         0
      Removable: v1
      v2 is kept by 1 workflow:
        w 4, started by v2, sleeps until 7d 05:01

      requests made            5
      requests unanswered      0
      requests refused         4
      workflows starting       0
      workflows finished       0
      workflows live           1
      messages sent        6,472
      messages lost            0
      messages repeated        0
      crashes                  0

      """
  })
}

test "nothing holds a build for the requests that are yet to come" with scenarios {
  with_tool(() => {
    input = """
      build v1
      workflow trial: sleep 1d
      at 1d deploy v2
      at 1d start 4 trial on v1 over 8d
      end 8d
      """
    expect output_of(input) == """
       1d 00:00  v2 is deployed
       2d 00:58  v1 is removable
       3d 00:00  requests for v1 are refused

      Report at 8d 00:00. The census of 7d 23:58 found 0 workflows.
      build  status   machines  asleep  due  starting
      v2     current         8       0    0         0
      Removable: v1

      requests made              4
      requests unanswered        0
      requests refused           3
      workflows starting         0
      workflows finished         1
      workflows live             0
      messages sent        137,044
      messages lost              0
      messages repeated          0
      crashes                    0

      """
  })
}

test "the timeline has the first refusal for each build" with scenarios {
  with_tool(() => {
    input = """
      build v1
      workflow w: sleep 1d
      at 1d deploy v2
      at 2d deploy v3
      at 3d start 100000 w on v2
      at 4d start 2 w on v1
      end 30d
      """
    expect output_of(input) == """
       1d 00:00  v2 is deployed
       1d 00:03  v1 is removable
       2d 00:00  v3 is deployed
       2d 00:03  v2 is removable
       3d 00:00  requests for v2 are refused
       4d 00:00  requests for v1 are refused

      Report at 30d 00:00. The census of 29d 23:43 found 0 workflows.
      build  status   machines  asleep  due  starting
      v3     current         8       0    0         0
      Removable: v1, v2

      requests made        100,002
      requests unanswered        0
      requests refused     100,002
      workflows starting         0
      workflows finished         0
      workflows live             0
      messages sent        713,804
      messages lost              0
      messages repeated          0
      crashes                    0

      """
  })
}

test "a request is unanswered until its own refusal arrives" with scenarios {
  with_tool(() => {
    input = """
      routers 1
      build v1
      workflow w
      at 1h deploy v2
      at 4h start 1 w on v1
      at 5h crash router 1 for 1d
      at 6h start 2 w on v1
      end 7h
      """
    expect output_of(input) == """
       0d 01:00  v2 is deployed
       0d 01:03  v1 is removable
       0d 04:00  requests for v1 are refused
       0d 05:00  router 1 crashes

      Report at 0d 07:00. The census of 0d 04:18 found 0 workflows.
      The next census is waiting for router 1.
      build  status   machines  asleep  due  starting
      v2     current         8       0    0         0
      Removable: v1

      requests made            3
      requests unanswered      2
      requests refused         1
      workflows starting       0
      workflows finished       0
      workflows live           0
      messages sent        4,822
      messages lost            0
      messages repeated        0
      crashes                  1

      """
  })
}
