// The story that a simulation plays out, and the reader for its text. README.md has the syntax.
import ./catalog { Build }
import ./message { Node }
import ./router { RouterCount }
import ./words { Mistake, Percent, Words }
import ./workflow { Action, Kind, Program, Request }

const max_routers = 1000
const max_machines = 10_000
const max_starts = 1_000_000  // on one line

pub data Faults {
  delay: Duration = 1s,  // Each message takes up to this long.
  lose: Percent = 0,
  repeat: Percent = 0,
  stall: Percent = 0,
  stall_for: Duration = 0s,  // A stalled message takes up to this much longer.
  crashes: Crashes? = none,
}

pub data Crashes { average_gap: Duration, length: Duration }

// What an engineer tells the registry.
pub data Change { is_deploy: Bool, build: Build, continues: List<Build> }

pub type Command =
  | change(Change)
  | start(count: Size, Request, over: Duration)
  | crash(Node, length: Duration)
  | faults(Faults)
  | report

pub data Cue { at: Duration, command: Command }

pub data Scenario {
  routers: RouterCount,
  machines: Size,
  builds: List<Text>,  // their names
  programs: List<Program>,
  cues: List<Cue>,
  end: Duration,
}

pub data BadScenario { line: Int, message: Text }

pub fn parse(text: Str) -> Scenario {
  // These are the limits that README.md gives.
  claim if succeeds { result.routers <= 1000 and result.machines <= 10_000 }
  claim if succeeds {
    every cue in result.cues {
      if cue.command is :start(count, _, _) { count <= 1_000_000 }
    }
  }

  var draft = Draft {}, line_number = 0
  for line in text.lines() {
    line_number += 1
    var words = Words.new(line)
    if words.is_empty() { continue }
    draft.read_line(edit words) catch mistake {
      fail BadScenario { line: line_number, message: mistake.message }
    }
  }

  Draft { routers, machines, builds, programs, cues, end, .. } = take draft
  last = end else fail BadScenario { line: line_number + 1, message: "`end` is missing" }
  Scenario { routers, machines, builds, programs, cues, end: last }
}

type Draft {
  routers: RouterCount = 3,
  machines: Size = 8,
  builds: List<Text> = [],
  programs: List<Program> = [],
  cues: List<Cue> = [],
  end: Duration? = none,
  settings: Set<Text> = Set(),  // those that a line has given
}
  claim @routers <= max_routers and @machines <= max_machines
  claim every cue in @cues {
    if cue.command is :start(count, _, _) { count <= max_starts }
  }

fn mistake(take message: Text) -> Mistake { Mistake { message } }

fn Draft.read_line(edit self, edit words: Words) {
  if @end is not none { fail mistake("nothing may follow `end`") }

  if words.skip("at") {
    at = @read_time(edit words)
    command = @read_command(edit words)
    @cues.push(Cue { at, command })
  } else if words.skip("end") {
    @end = @read_time(edit words)
  } else if words.skip("workflow") {
    @read_program(edit words)
  } else if not @cues.is_empty() {
    fail words.unexpected("`at`, `workflow` or `end`")
  } else if words.skip("routers") {
    @note_setting("routers")
    count = words.number_up_to(max_routers, "routers")
    @routers = RouterCount.of(count) else fail mistake("there has to be a router")
  } else if words.skip("machines") {
    @note_setting("machines")
    @machines = words.number_up_to(max_machines, "machines")
  } else if words.skip("build") {
    if not @builds.is_empty() { fail mistake("use `deploy` for each build after the first") }
    @builds.push(words.name())
  } else {
    fail words.unexpected("`routers`, `machines`, `build`, `workflow`, `at` or `end`")
  }

  words.end()
}

fn Draft.note_setting(edit self, name: Str) {
  if not @settings.add(name) { fail mistake("there's already a `{name}` line") }
}

fn Draft.read_time(self, edit words: Words) -> Duration {
  if @builds.is_empty() {
    fail mistake("name the first build before this, as in `build v1`")
  }

  at = words.duration()
  if @cues.last() is some(last) and at < last.at {
    fail mistake("this is earlier than the `at` before it")
  }

  at
}

// A child has to be defined before its parent, so every family of workflows ends.
fn Draft.read_program(edit self, edit words: Words) {
  name = words.name()
  if @programs.any(program => program.name == name) {
    fail mistake("there's already a workflow called `{name}`")
  }

  var actions = List<Action>()
  while words.skip(if actions.is_empty() { ":" } else { "," }) {
    actions.push(@read_action(edit words))
  }

  @programs.push(Program { name, actions })
}

fn Draft.read_action(self, edit words: Words) -> Action {
  if words.skip("work") { return :work }
  if words.skip("sleep") { return :sleep(words.duration()) }
  if words.skip("child") { return :child(@read_kind(edit words)) }
  fail words.unexpected("`work`, `sleep` or `child`")
}

fn Draft.read_command(edit self, edit words: Words) -> Command {
  if words.skip("deploy") {
    name = words.name()
    if @builds.has(name) { fail mistake("there's already a build called `{name}`") }
    continues = if words.is_empty() { [] } else { @read_continues(edit words) }
    @builds.push(name)
    :change(Change { is_deploy: true, build: @builds.size - 1, continues })
  } else if words.skip("declare") {
    build = @read_build(edit words)
    :change(Change { is_deploy: false, build, continues: @read_continues(edit words) })
  } else if words.skip("start") {
    count = words.number_up_to(max_starts, "workflows")
    kind = @read_kind(edit words)
    build: Build? = if words.skip("on") { @read_build(edit words) } else { none }
    :start(count, Request { kind, build }, if words.skip("over") { words.duration() } else { 0s })
  } else if words.skip("crash") {
    node = @read_node(edit words)
    words.keyword("for")
    :crash(node, words.duration())
  } else if words.skip("faults") {
    :faults(read_faults(edit words))
  } else if words.skip("report") {
    :report
  } else {
    fail words.unexpected("`deploy`, `declare`, `start`, `crash`, `faults` or `report`")
  }
}

fn Draft.read_continues(self, edit words: Words) -> List<Build> {
  words.keyword("continues")
  var authors: List<Build> = [@read_build(edit words)]
  while words.skip(",") { authors.push_unique(@read_build(edit words)) }
  authors
}

fn Draft.read_build(self, edit words: Words) -> Build {
  words.next("a build that's been deployed", word => @builds.find_where(name => name == word))
}

fn Draft.read_kind(self, edit words: Words) -> Kind {
  words.next("a workflow that's defined above", word => {
    @programs.find_where(program => program.name == word)
  })
}

fn Draft.read_node(self, edit words: Words) -> Node {
  if words.skip("registry") { return :registry }
  if words.skip("router") {
    return :router(read_position(edit words, "router", @routers))
  }

  if words.skip("machine") {
    return :machine(read_position(edit words, "machine", @machines))
  }

  fail words.unexpected("`registry`, `router` or `machine`")
}

// People count nodes from 1.
fn read_position(edit words: Words, noun: Str, count: Size) -> Size {
  number = words.number()
  if not 1 <= number <= count { fail mistake("there's no {noun} {number}") }
  number - 1
}

type FaultName = delay | lose | repeat | stall | crash

fn read_faults(edit words: Words) -> Faults {
  var faults = Faults {}, named = Set<FaultName>()
  if words.skip("none") { return faults }

  loop {
    fault = words.next("`delay`, `lose`, `repeat`, `stall` or `crash`", FaultName.from_name)
    if not named.add(fault) { fail mistake("this line already has `{fault.name}`") }
    match fault {
      :delay => faults.delay = words.duration()
      :lose => faults.lose = words.percent()
      :repeat => faults.repeat = words.percent()
      :stall => {
        faults.stall = words.percent()
        words.keyword("for")
        faults.stall_for = words.duration()
      }
      :crash => faults.crashes = read_crashes(edit words)
    }

    if not words.skip(",") { return faults }
  }
}

fn read_crashes(edit words: Words) -> Crashes {
  words.keyword("every")
  average_gap = words.duration()
  if average_gap == 0s { fail mistake("there has to be some time between crashes") }
  words.keyword("for")
  Crashes { average_gap, length: words.duration() }
}
