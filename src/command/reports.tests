// What a report says of the builds and the census, and what the timeline says of outages.
import server/scenarios
import ../main { output_of, with_tool }

test "a report shows due steps, and builds that await a census" with scenarios {
  with_tool(() => {
    // With no machines, the workflows stay due.
    input = """
      routers 2
      machines 0
      build a
      workflow job
      at 0m start 2 job
      at 10m deploy b
      at 30m crash registry for 1m
      at 30m deploy c
      end 31m
      """
    output = output_of(input)
    expect output.contains("a      needed           0       0    2         0\n")
    expect output.contains("b      checking         0       0    0         0\n")
    expect output.contains("c      current          0       0    0         0\n")
    expect output.contains("  job 1, started by a, has a step due\n")
  })
}

test "a report names a workflow whose start is unacknowledged" with scenarios {
  with_tool(() => {
    // Router 2 would own the workflow. Router 1 takes its tally while router 2 is down.
    input = """
      routers 2
      build a
      workflow job
      at 0m crash router 2 for 10m
      at 0m start 1 job
      at 1m deploy b
      end 20m
      """
    output = output_of(input)
    expect output.contains("  job 1, started by a, has an unacknowledged start\n")
    expect output.contains("Removable: none\n")
  })
}

test "a report says which routers are holding up the census" with scenarios {
  with_tool(() => {
    input = """
      build a
      at 0h crash router 2 for 9h
      at 1h deploy b
      end 5h
      """
    expect output_of(input)
      .contains("No census has ended yet.\nThe next census is waiting for router 2.\n")
  })
}

test "a report doesn't blame the routers while the registry is down" with scenarios {
  with_tool(() => {
    input = """
      build a
      at 1h deploy b
      at 1h crash registry for 1d
      end 5h
      """
    expect output_of(input).contains("The next census is waiting for the registry.\n")
  })
}

test "a census that a router held up is dated from its first tally" with scenarios {
  with_tool(() => {
    // Routers 1 and 3 take their tallies at about 2h, and so know nothing of the leases.
    input = """
      build a
      workflow nap: sleep 1d
      workflow lease: sleep 5w
      at 0m start 30 nap
      at 1h crash router 2 for 3d
      at 2h deploy b
      at 2d start 90 lease
      end 3d1h30m
      """
    expect output_of(input).contains("The census of 0d 02:00 to 3d 01:01 found 30 workflows.\n")
  })
}

test "a report before the first census doesn't make one up" with scenarios {
  with_tool(() => {
    input = """
      build a
      workflow nap: sleep 1d
      at 0m start 30 nap
      end 55m
      """
    expect output_of(input).contains("Report at 0d 00:55. No census has ended yet.\n")
  })
}

test "workflows that start a minute after a deploy don't keep the old build" with scenarios {
  with_tool(() => {
    input = """
      build v1
      workflow w: sleep 4w
      at 1d deploy v2
      at 1d1m start 5 w
      end 2d
      """
    for seed in 1..=40 {
      output = output_of(input, "--seed {seed}")
      expect output.contains("\nv2     current         8       5    0         0\nRemovable: v1\n")
    }
  })
}

test "a scripted outage has both its lines when random ones overlap it" with scenarios {
  with_tool(() => {
    input = """
      routers 1
      machines 0
      build a
      at 0m faults crash every 1h for 2h
      at 5h crash router 1 for 10m
      at 20h faults none
      end 1d
      """
    output = output_of(input)
    expect output.starts_with(" 0d 05:00  router 1 crashes\n")
    expect output.count("router 1 is back") == 1
  })
}

test "overlapping crashes of the registry make one outage, which a deploy waits out"
    with scenarios {
  with_tool(() => {
    input = """
      routers 2
      machines 1
      build v1
      at 0h faults crash every 1h for 10m
      at 3h faults none
      at 4h crash registry for 2h
      at 5h crash registry for 2h
      at 5h deploy v2
      at 6h report
      end 8h
      """
    scenarios.write_file("outage.txt", input)
    expect output_of("", "outage.txt --seed 7 -v") == """
       0d 01:44  router 2 crashes
       0d 01:54  router 2 is back
       0d 04:00  the registry crashes

      Report at 0d 06:00. The census of 0d 03:13 found 0 workflows.
      The next census is waiting for the registry.
      build  status   machines  asleep  due  starting
      v1     current         1       0    0         0
      Removable: none

       0d 07:00  the registry is back
       0d 07:00  v2 is deployed
       0d 07:00  v1 looks unused, and is closed to other builds' workflows
       0d 07:03  v1 is removable
       0d 07:08  machine 1 moves from v1 to v2

      Report at 0d 08:00. The census of 0d 07:03 found 0 workflows.
      build  status   machines  asleep  due  starting
      v2     current         1       0    0         0
      Removable: v1

      requests made          0
      requests unanswered    0
      requests refused       0
      workflows starting     0
      workflows finished     0
      workflows live         0
      messages sent        811
      messages lost          0
      messages repeated      0
      crashes                2

      """
  })
}
