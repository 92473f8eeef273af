// Runs the compiled program, with power cuts at chosen moments. A moment is a count of operations,
// including those that are done again after a cut.
import ./machine { Event }
import ./program { Board, Costs }
import ./readings { Readings }
import ./runs { Ending, Outcome, TooLong, initial_memory }
import ./steps { Instruction, Step }

pub data Weather {
  cuts: List<Int> = [],   // The power fails just after each of these moments.
  is_dark: Bool = false,  // It also fails whenever a charge has been used up.
}

pub type Happening = wake | operation(Event) | power_cut

// Something that happened. For a power cut, `moment` is that of the operation before it.
pub data Entry { moment: Int, step: Size, happening: Happening }

type Supply {
  board: read Board,
  weather: read Weather,
  cuts: Set<Int>,  // those that are still to come
  moment: Int = 0,
  charge: Int = 0,              // what's left of it, if it's dark
  has_committed: Bool = false,  // since waking up
}

pub fn run(
  board: Board,
  steps: [Step],
  take readings: Readings,
  weather: Weather,
  max_operations: Size,
  observe: fn(Entry),
) -> Outcome fails TooLong {
  var memory = initial_memory(board), step: Size = 0
  var supply = Supply { board, weather, cuts: Set.of(weather.cuts) }
  supply.wake(step, observe)
  loop {
    code = steps[step].code
    end = machine.run_step(code, edit memory, readings, event => {
      supply.power(event, energy_for(event, code, board.costs), step, observe)
    })

    at = match end {
      :committed(position) => position
      :stopped(ending) => return Outcome { memory, ending }
    }

    :exit(outside, next) = code[at].kind else panic("only an exit commits")
    if outside is :sense(_, sensor) { readings.consume(sensor) }
    step = next else return Outcome { memory, ending: Ending.finished }
    if supply.moment >= max_operations { fail TooLong {} }
  }
}

fn energy_for(event: Event, code: [Instruction], costs: Costs) -> Int {
  match event {
    :restore(_, _) => costs.of(:restore)
    :save(_, _, _) => costs.of(:save)
    :perform(at, _) => code[at].energy
    :commit(_) => costs.of(:commit)
  }
}

// Powers one operation and returns true, or else cuts the power, brings it back and returns false.
fn Supply.power(edit self, event: Event, energy: Int, step: Size, observe: fn(Entry)) -> Bool {
  is_drained = @weather.is_dark and energy > @charge
  if is_drained and not @has_committed { panic("a step needs more than one charge") }

  if @cuts.swap_remove(@moment) or is_drained {
    observe(Entry { moment: @moment, step, happening: :power_cut })
    @wake(step, observe)
    return false
  }

  if @weather.is_dark { @charge -= energy }
  if event is :commit(_) { @has_committed = true }
  @moment += 1
  observe(Entry { moment: @moment, step, happening: :operation(event) })
  true
}

fn Supply.wake(edit self, step: Size, observe: fn(Entry)) {
  @charge = @board.budget - @board.costs.of(:wake)
  @has_committed = false
  @moment += 1
  observe(Entry { moment: @moment, step, happening: :wake })
}
