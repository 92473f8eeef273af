// Checks the whole compiler on made-up programs, against a run of their source.
import ./cutter
import ./hazards
import ./helpers { with_costs }
import ./parser
import ./program { Board }
import ./random_programs { Author }
import ./runs { ActionCall }
import ./search { TooCostly }
import ./verdict

pub const limit = 1_000_000

pub data Case { program: Program, steps: List<Step>, readings: Readings }

pub fn Case.new(
  take program: Program,
  take steps: List<Step>,
  take readings: Readings,
  has_saves: Bool,
) -> Case {
  if not has_saves { replay.remove_saves(edit steps, program.board) }
  Case { program, steps, readings }
}

// Starts from a tight budget, and raises it only as far as the program needs.
pub fn make_case(edit author: Author, has_saves: Bool = true) -> Case {
  var program = parser.parse(with_costs(author.source(), budget: 20 + author.below(200)))
  readings = Readings.parse(author.readings(), program.board.sensors)
  loop {
    steps = cutter.cut(program) catch TooCostly(problem) {
      expect problem.needs > program.board.budget
      program.board.budget = problem.needs
      continue
    }

    return Case.new(program, steps, readings, has_saves)
  }
}

// Draws the moments for some cuts.
pub fn draw_cuts(edit author: Author, count: Int, latest: Int = 400) -> List<Int> {
  List.filled_by(count, _ => 1 + author.below(latest))
}

fn Comparison.has_same_result(self, board: Board) -> Bool {
  verdict.runs_agree(@uninterrupted, @interrupted, board)
}

// Checks one interrupted run, and returns how many operations it took.
fn Case.check(self, weather: Weather) -> Int {
  var expected_calls = List<ActionCall>()
  expected = plain.run(@program, @readings, limit, call => expected_calls.push(call))

  // An action may be done again before its commit, but only with the same arguments.
  var calls = List<ActionCall>(), is_pending = false, operations = 0
  outcome = replay.run(@program.board, @steps, @readings, weather, limit, entry => {
    operations = entry.moment
    if entry.happening is :operation(:commit(_)) { is_pending = false }
    if entry.happening is :operation(:perform(_, :act(call))) {
      if is_pending { expect calls.last() == call } else { calls.push(call) }
      is_pending = true
    }
  })

  expect calls == expected_calls
  expect outcome.ending == expected.ending
  expect Set.of(outcome.memory.nonzero_cells()) == Set.of(expected.memory.nonzero_cells())
  for cell in expected.memory.nonzero_cells() {
    expect outcome.memory.get(cell) == expected.memory.get(cell)
  }

  operations
}

test "one cut, wherever it falls, changes no variable and no action" (seed: Int) {
  set_time_limit(120s)
  var author = Author.new(seed)
  case = make_case(edit author)
  for moment in 1..=case.check(Weather {}) { _ = case.check(Weather { cuts: [moment] }) }
}

test "nor do many cuts, or running on one charge at a time" (seed: Int) {
  var author = Author.new(seed)
  case = make_case(edit author)
  _ = case.check(Weather { is_dark: true })
  for gap in [2, 5, 20] {
    var cuts = List<Int>()
    for _ in 0..200 { cuts.push((cuts.last() else 0) + 1 + author.below(gap)) }
    _ = case.check(Weather { cuts, is_dark: author.below(2) == 0 })
  }
}

test "nor do cuts and sleeps in a program with blocks" (seed: Int) {
  set_time_limit(120s)
  var author = Author.new(seed, has_blocks: true)
  case = make_case(edit author)
  length = case.check(Weather { is_dark: true })
  for count in [1, 1, 1, 5, 20, 100] {
    cuts = draw_cuts(edit author, count, latest: length + count)
    _ = case.check(Weather { cuts, is_dark: author.below(4) > 0 })
  }
}

test "adding blocks changes no stored total" (seed: Int) {
  var author = Author.new(seed, has_blocks: true)
  case = make_case(edit author)
  source = Author.new(seed, has_blocks: true).source()
  without =
    parser.parse(with_costs(source.replace("together", "if true"), case.program.board.budget))
  result = compare(without, case.steps, case.readings, Weather { is_dark: true }, limit, _ => {})
  expect result.has_same_result(without.board)
}

test "the charge never runs out in a block, and a full one never sleeps" (
  seed: Int,
  has_saves: Bool,
) {
  var author = Author.new(seed, has_blocks: true)
  case = make_case(edit author, has_saves)
  cuts = draw_cuts(edit author, author.below(60))
  var has_waited = false, woke_at = 0
  _ = replay.run(
    case.program.board,
    case.steps,
    case.readings,
    Weather { cuts, is_dark: true },
    10_000,
    entry => {
      step = case.steps[entry.step]
      match entry.happening {
        :wake => woke_at = entry.moment
        :operation(:wait) => has_waited = true
        :operation(:commit(_)) => has_waited = false
        :operation(_) => {}
        :sleep => expect entry.moment > woke_at + 1
        :power_cut(_) => if has_waited or step.role is :later(_) { expect cuts.has(entry.moment) }
      }
    },
  ) catch TooLong(_) {
    return
  }
}

test "headroom changes no stored total" (seed: Int, is_dark: Bool) {
  var author = Author.new(seed, has_blocks: true)
  case = make_case(edit author)
  var without = copy case.program
  without.board.headroom = 0
  steps = cutter.cut(without)

  weather = Weather { cuts: draw_cuts(edit author, author.below(20)), is_dark }
  bare = replay.run(without.board, steps, case.readings, weather, limit, _ => {})
  roomy = replay.run(case.program.board, case.steps, case.readings, weather, limit, _ => {})
  expect verdict.runs_agree(bare, roomy, without.board)
}

test "a block that no chosen cut falls in ends with the headroom left" (
  seed: Int,
  has_saves: Bool,
) {
  var author = Author.new(seed, has_blocks: true)
  case = make_case(edit author, has_saves)

  // This keeps its own account of the charge.
  board = case.program.board
  cuts = draw_cuts(edit author, author.below(20))
  var charge = 0, is_uncut_block = false
  weather = Weather { cuts, is_dark: true }
  _ = replay.run(board, case.steps, case.readings, weather, 10_000, entry => {
    step = case.steps[entry.step]
    match entry.happening {
      :wake => charge = board.budget - board.costs.of(:wake)
      :power_cut(_) => if cuts.has(entry.moment) { is_uncut_block = false }
      :sleep => {}
      :operation(:restore(_, _)) => charge -= board.costs.of(:restore)
      :operation(:save(_, _, _)) => charge -= board.costs.of(:save)
      :operation(:perform(at, _)) => charge -= step.code[at].energy
      :operation(:wait) => {
        charge -= board.costs.of(:gauge)
        is_uncut_block = true
      }
      :operation(:commit(_)) => {
        charge -= board.costs.of(:commit)
        if is_uncut_block and step.role is not :alone { expect charge >= board.headroom }
      }
    }
  }) catch TooLong(_) {
    return
  }
}

test "the made-up programs do need their saves, and the comparison notices" {
  var corrupted = 0
  for seed in 0..100 {
    for has_saves in [true, false] {
      var author = Author.new(seed)
      case = make_case(edit author, has_saves)
      weather = Weather { is_dark: true }
      result = compare(case.program, case.steps, case.readings, weather, limit, _ => {})
      is_same = result.has_same_result(case.program.board)
      if has_saves { expect is_same } else if not is_same { corrupted += 1 }
    }
  }

  expect corrupted >= 20
}

test "without any one save, some path would read a value and then lose it" (seed: Int) {
  var author = Author.new(seed)
  for step in make_case(edit author).steps {
    for at, instruction in step.code {
      if not instruction.saves { continue }
      var code = copy step.code
      code[at].saves = false
      expect not hazards.saves_enough(code)
    }
  }
}

test "damaged source is either refused or compiled correctly" (seed: Int, new_byte: u8?) {
  var author = Author.new(seed)
  var source = with_costs(author.source(), budget: 150).into_bytes()
  at = author.below(source.size)
  if new_byte is some(byte) { source[at] = byte } else { source.truncate(at) }

  program = parser.parse(source.utf8_lossy()) catch _ { return }
  steps = cutter.cut(program) catch TooCostly(_) { return }
  readings = Readings.parse(author.readings(), program.board.sensors) catch _ { return }
  result = compare(
    program,
    steps,
    readings,
    Weather { is_dark: true },
    10_000,
    _ => {},
  ) catch GivenUp(_) {
    return
  }

  expect result.has_same_result(program.board)
}
