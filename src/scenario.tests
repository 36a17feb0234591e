const every_kind_of_line = """
  routers 2
  machines 5  # a comment
  build v1

  workflow ping
  workflow renewal: work, sleep 2d, child ping
  at 0d faults delay 30s, lose 5%, repeat 2%, stall 1% for 6h, crash every 12h for 20m
  at 0d start 10 renewal over 1h
  at 1d deploy v2
  at 2d deploy v3 continues v1, v2
  at 2d declare v2 continues v1
  at 2d start 5 ping on v2 over 2h
  at 3d crash router 2 for 1h
  at 3d faults none
  at 4d report
  end 5d
  """

test "every kind of line is read" {
  scenario = parse(every_kind_of_line)
  expect scenario.routers == 2 and scenario.machines == 5 and scenario.end == 120h
  expect scenario.builds == ["v1", "v2", "v3"]
  expect scenario.programs.map(program => program.actions) == [[], [:work, :sleep(48h), :child(0)]]
  expect scenario.cues.map(cue => cue.at / 24h) == [0, 0, 1, 2, 2, 2, 3, 3, 4]
  crashes = Crashes { average_gap: 12h, length: 20m }
  expect scenario.cues.map(cue => cue.command) == [
    :faults(Faults { delay: 30s, lose: 5, repeat: 2, stall: 1, stall_for: 6h, crashes }),
    :start(10, Request { kind: 1 }, 1h),
    :change(Change { is_deploy: true, build: 1, continues: [] }),
    :change(Change { is_deploy: true, build: 2, continues: [0, 1] }),
    :change(Change { is_deploy: false, build: 1, continues: [0] }),
    :start(5, Request { kind: 0, build: 1 }, 2h),
    :crash(:router(1), 1h),
    :faults(Faults {}),
    :report,
  ]
}

// What's wrong with these lines, if they follow `build v1`.
fn complaint(lines: Str) -> Text {
  _ = parse("build v1\n{lines}") catch bad { return "{bad.line}: {bad.message}" }
  "nothing"
}

test complaint {
  "end 0s"                             => "nothing"
  ""                                   => "2: `end` is missing"
  "end 1d\nat 2d report"               => "3: nothing may follow `end`"
  "at 2d report\nend 1d"               => "3: this is earlier than the `at` before it"
  "at 1d report\nrouters 1"            => "3: expected `at`, `workflow` or `end`, but found `routers`"
  "at 1d report now"                   => "2: expected the end of the line, but found `now`"
  "routers 0"                          => "2: there has to be a router"
  "machines 4000000000"                => "2: expected a number of machines up to 10,000, but found `4000000000`"
  "routers 99999999999"                => "2: expected a number of routers up to 1,000, but found `99999999999`"
  "build v2"                           => "2: use `deploy` for each build after the first"
  "at 1d deploy v1"                    => "2: there's already a build called `v1`"
  "at 1d deploy v2 continues v3"       => "2: expected a build that's been deployed, but found `v3`"
  "at 1d declare v1"                   => "2: expected `continues`, but found the end of the line"
  "workflow a\nworkflow a"             => "3: there's already a workflow called `a`"
  "workflow a: child a"                => "2: expected a workflow that's defined above, but found `a`"
  "at 1d crash router 4 for 1h"        => "2: there's no router 4"
  "at 1d crash machine 0 for 1h"       => "2: there's no machine 0"
  "at 1d faults crash every 0s for 1h" => "2: there has to be some time between crashes"
}

fn start_complaint(rest: Str) -> Text { complaint("workflow w\nat 0s start 1 w {rest}\nend 1d") }

test start_complaint {
  "on v1"                  => "nothing"
  "on v1 over 1h"          => "nothing"
  "on v2\nat 0s deploy v2" => "3: expected a build that's been deployed, but found `v2`"
  "on"                     => "3: expected a build that's been deployed, but found the end of the line"
  "on over 1h"             => "3: expected a build that's been deployed, but found `over`"
  "on v1 on v1"            => "3: expected the end of the line, but found `on`"
  "over 1h on v1"          => "3: expected the end of the line, but found `on`"
}

test "a start of billions is a mistake" {
  expect complaint("workflow w\nat 0s start 4000000000 w\nend 1d")
    == "3: expected a number of workflows up to 1,000,000, but found `4000000000`"
}

test "the first build has to be named" { expect parse("end 1d") fails BadScenario { line: 1, .. } }

test "damaged text is read or refused, with no panic" (position: u16, new_byte: u8?) {
  var bytes = copy every_kind_of_line.bytes
  at = Int(position) % bytes.size
  if new_byte is some(byte) { bytes[at] = byte } else { bytes.remove(at) }
  text = bytes.utf8_lossy()
  _ = parse(text) catch bad {
    expect 1 <= bad.line <= text.lines().size + 1
    return
  }
}

// Few values, so that repeats often agree with each other or with a default.
type Amount = Int where 1 <= it <= 8
type Heading = routers | machines | build | workflow

// The position of the first name that's the same as an earlier one.
fn first_repeat(names: [Str]) -> Int? {
  for at, name in names {
    if names[..at].has(name) { return at }
  }

  none
}

test "each setting takes effect, unless one is given twice" (given: List<(Heading, Amount)>) {
  lines = given.map(((heading, amount)) => match heading {
    :routers | :machines => "{heading.name} {amount}\n"
    :build => "build v{amount}\n"
    :workflow => "workflow w: sleep {amount}s\n"
  })

  repeat = first_repeat(given.map(pair => pair.0.name))
  first_build = if given.any(pair => pair.0 is :build) { "" } else { "build v0\n" }
  story = parse("{lines.join("")}{first_build}end 1d") catch bad {
    expect repeat is some(at) and bad.line == at + 1 and bad.message.contains(given[at].0.name)
    return
  }

  expect repeat is none
  for (heading, amount) in given {
    expect match heading {
      :routers => story.routers == amount
      :machines => story.machines == amount
      :build => story.builds == ["v{amount}"]
      :workflow => story.programs[0].actions == [:sleep(amount * 1s)]
    }
  }
}

test "each fault takes effect, unless its line has one twice" (given: List<(FaultName, Amount)>) {
  parts = given.map(((fault, amount)) => match fault {
    :delay => "delay {amount}s"
    :lose | :repeat => "{fault.name} {amount}%"
    :stall => "stall {amount}% for 1h"
    :crash => "crash every {amount}s for 1h"
  })

  repeat = first_repeat(given.map(pair => pair.0.name))
  line = "at 0s faults {if parts.is_empty() { "none" } else { parts.join(", ") }}"
  story = parse("build a\n{line}\n{line}\nend 1d") catch bad {
    expect repeat is some(at) and bad.line == 2 and bad.message.contains("`{given[at].0.name}`")
    return
  }

  expect repeat is none
  :faults(faults) = story.cues[1].command else panic("both cues are faults")
  for (fault, amount) in given {
    expect match fault {
      :delay => faults.delay == amount * 1s
      :lose => faults.lose == amount
      :repeat => faults.repeat == amount
      :stall => faults.stall == amount
      :crash => faults.crashes?.average_gap == amount * 1s
    }
  }
}
