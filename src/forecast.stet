// How long an old build is sure to be needed, going by the last census. Only sleeps take time here,
// and a workflow moves at its first chance, so no run can be quicker.
import ./catalog { Build, Catalog }
import ./census { Entry }
import ./registry { Registry }
import ./workflow { Program }

// Microseconds. A family's sleeps can add up to more than a Duration holds.
pub type Micros = i128

// How long after one of its steps a workflow runs its own last step, and how long until its future
// descendants have all run theirs too.
data TimeLeft { own: Micros, family: Micros }

// When a workflow, or a future descendant of it, runs the last step on a build.
pub data LastStep { at: Micros, workflow: Entry }

pub type Forecast {
  time_left: List<List<TimeLeft>>,  // by kind, and then by step
}

// A child's kind comes before its parent's. So each kind is worked out once, however many
// descendants there would be.
pub fn Forecast.new(programs: [Program]) -> Forecast {
  var time_left = List<List<TimeLeft>>()
  for program in programs { time_left.push(time_left_by_step(program, time_left)) }
  Forecast { time_left }
}

fn time_left_by_step(program: Program, earlier_kinds: [List<TimeLeft>]) -> List<TimeLeft> {
  var left = List.filled(program.actions.size + 1, TimeLeft { own: 0, family: 0 })
  for step, action in reverse program.actions {
    next = left[step + 1]
    left[step] = match action {
      :work | :finish => next
      :sleep(length) => {
        TimeLeft { own: next.own + length.micros(), family: next.family + length.micros() }
      }
      :child(kind) => TimeLeft { ..next, family: max(next.family, earlier_kinds[kind][0].family) }
    }
  }

  left
}

// Whether a workflow could leave its build as it is, whether it could once it has run a step there,
// and whether a child that starts there could.
data Moves { at_once: Bool, after_a_step: Bool, as_a_child: Bool }

fn possible_moves(catalog: Catalog, build: Build, authors: [Build]) -> Moves {
  Moves {
    at_once: could_move(catalog, build, authors),
    after_a_step: could_move(catalog, build, authors + [build]),
    as_a_child: could_move(catalog, build, [build]),
  }
}

fn could_move(catalog: Catalog, from: Build, authors: [Build]) -> Bool {
  claim result == any newer in from + 1..=catalog.current {
    not catalog.removable.has(newer) and catalog.can_continue(newer, authors)
  }

  // Rule 9 depends on this: a router with this catalog makes no move that the forecast rules out.
  claim result or catalog.best_home(from, authors) == from

  catalog.newest_heir(from, authors) is not none
}

// When a workflow or a future descendant would last run a step on the build that it's counted
// under.
fn Forecast.date(self, entry: Entry, moves: Moves, census_began: Duration) -> Micros? {
  next_step_at = match entry.state {
    :starting => return none  // It may have finished already.
    :asleep(_) if moves.at_once => return none
    :asleep(until) => until
    :due => census_began
  }

  left = @time_left[entry.kind][entry.step]
  stay: Micros = if moves.after_a_step {
    0
  } else if moves.as_a_child {
    left.own
  } else {
    left.family
  }

  stay + next_step_at.micros()
}

// The latest date of the workflows that are counted under `build`, if any is after `now`.
pub fn Forecast.last_step(
  self,
  registry: Registry,
  build: Build,
  counted: [Entry],
  now: Duration,
) -> LastStep? {
  (census_began, _) = try registry.census.period()

  // Most workflows have the same authors, and there can be hundreds of newer builds to try.
  var known = Map<List<Build>, Moves>()
  var last: LastStep? = none
  for entry in counted {
    authors = entry.authors()
    moves = known.get_or_insert_by(authors, () => possible_moves(registry.catalog, build, authors))
    at = @date(entry, moves, census_began) else continue
    is_last = if last is some(other) {
      at > other.at or (at == other.at and entry.id < other.workflow.id)
    } else {
      at > now.micros()
    }

    if is_last { last = LastStep { at, workflow: entry } }
  }

  last
}
