// Checks the counts for each flag against accounts that are kept in another way.
import ./comparison { Case, GivenUp, compare, draw_cuts, limit, make_case }
import ./cutter
import ./helpers { with_costs }
import ./parser
import ./random_programs { Author }
import ./readings { Readings }
import ./supply { Weather }

// Without its save, `x` sends each attempt at a step down another arm.
fn shifting_source(edit author: Author) -> Text {
  choices = ["settle()", "pay()", "ring()", "chill()", ""]
  arms = List.filled_by(3, _ => choices[author.below(choices.size)])
  """
    stored x action pay() cost 1 action ring() cost 1 action chill() cost 1 repeatable
    fn settle() \{ pay() }
    for _round in 0..9 \{
      x += 1
      if x % 3 == 0 \{ {arms[0]} } else if x % 3 == 1 \{ {arms[1]} }
      else \{ {arms[2]} }
    }
    """
}

test "every repeat of a flagged action is counted" (seed: Int, has_saves: Bool) {
  var author = Author.new(seed)
  program = parser.parse(with_costs(shifting_source(edit author)))
  case = Case.new(program, cutter.cut(program), Readings.empty([]), has_saves)
  weather = Weather { cuts: draw_cuts(edit author, 100) }

  // Each unsafe action that was done, with the number of commits before it.
  var done = List<(Flag, Int)>(), commits = 0
  result = compare(program, case.steps, case.readings, weather, limit, entry => {
    if entry.happening is :operation(:commit(_)) { commits += 1 }
    if entry.happening is :operation(:perform(at, :act(call)))
        and not program.board.actions[call.action].is_repeatable {
      line = case.steps[entry.step].code[at].line
      done.push((Flag { line, device: :action(call.action) }, commits))
    }
  })

  var repeats = Map<Flag, Int>()
  for at, (flag, before) in done {
    if done[..at].has((flag, before)) { repeats.increment(flag) }
  }

  expect result.tally.repeats == repeats
}

test "every reading that's taken is either used or counted as lost" (
  seed: Int,
  has_saves: Bool,
  is_dark: Bool,
) {
  var author = Author.new(seed)
  var case = make_case(edit author, has_saves)
  for edit sensor in case.program.board.sensors { sensor.is_unrepeatable = true }

  // This adds each read and takes off each one that's committed, without looking at the cuts.
  var unused = Map<Flag, Int>()
  weather = Weather { cuts: draw_cuts(edit author, 100), is_dark }
  result = compare(case.program, case.steps, case.readings, weather, 10_000, entry => {
    :operation(event) = entry.happening else return
    (at, change) = match event {
      :perform(position, _) => (position, 1)
      :commit(position) => (position, -1)
      else => return
    }

    instruction = case.steps[entry.step].code[at]
    if instruction.kind is :exit(:sense(_, sensor), _) {
      unused.get_or_insert(Flag { line: instruction.line, device: :sensor(sensor) }, 0) += change
    }
  }) catch GivenUp(_) {
    return
  }

  unused.retain((_, count) => count != 0)
  expect result.tally.lost_readings == unused
}
