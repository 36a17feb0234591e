// Stormy scenarios for removal.tests and staffing.tests. A storm is a spell of heavy faults.
import random

const storm = "delay 2m, lose 15%, repeat 15%, stall 5% for 3h, crash every 30m for 15m"

// The faults stop at 4h, and whoever crashed last is back by this time.
pub const calm = 4h + 15m

// Each cue is a minute and a command. They may come in any order.
pub fn scenario_text(lines: [Text], cues: [(Int, Text)], end: Str) -> Text {
  timeline = cues.sorted_by(cue => cue.0).map(((minute, command)) => "at {minute}m {command}")
  (lines + timeline + ["end {end}"]).join("\n")
}

// Five builds, each with workflows of its own. One `lease` outlasts the run, on any of them.
pub fn draw_five_builds(seed: Int, faults: Str = storm) -> Text {
  var rng = random.new(seed), cues = List<(Int, Text)>()
  cues.push((0, "faults {faults}"))
  cues.push((240, "faults none"))
  cues.push((rng.below(400), "start 1 lease"))
  for build in 0..5 {
    at = build * 90
    if build > 0 {
      continues = if rng.chance(0.4) { " continues v{rng.below(build)}" } else { "" }
      cues.push((at, "deploy v{build}{continues}"))
      cues.push((rng.between(at, 900), "declare v{build} continues v{rng.below(build)}"))
    }

    cues.push((at + rng.below(60), "start {rng.below(3)} order over 30m"))
  }

  lines = [
    "routers {rng.between(1, 4)}",
    "machines {rng.between(1, 4)}",
    "build v0",
    "workflow lease: sleep 1w",
    "workflow receipt: sleep {rng.below(120)}m",
    "workflow order: work, sleep {rng.below(480)}m, child receipt",
  ]
  scenario_text(lines, cues, end: "24h")
}
