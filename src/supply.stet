// The controller's power during a replay. A moment is a count of operations, including those that
// are done again after a cut.
import ./energy { price }
import ./expressions { Word }
import ./memory { Cell }
import ./program { Board, Costs }
import ./runs { ActionCall, Call }
import ./steps { Instruction }

pub data Weather {
  cuts: List<Int> = [],   // The power fails just after each of these moments.
  is_dark: Bool = false,  // It also fails whenever a charge has been used up.
}

// What a statement does, given the values in memory.
pub type Effect = write(Cell, Word) | test(Bool) | act(ActionCall)

// One operation, which either happens whole or doesn't happen. `at` is a position in the step.
pub type Event =
  | restore(Cell, Word)
  | wait
  | save(at: Size, Cell, Word)
  | perform(at: Size, Effect)
  | commit(at: Size)

// If the charge ran out partway through an operation, the power cut names it. A real board would
// have begun that one.
pub type Happening = wake | operation(Event) | power_cut(during: Event?) | sleep

// Something that happened. For a power cut or a sleep, `moment` is that of the operation before it.
pub data Entry { moment: Int, step: Size, happening: Happening }

// The actions that have had power. One that's the same as the last, with no commit between them, is
// a repeat, and isn't listed again.
pub spec data Record { calls: [Call] = [], uncommitted: Call? = none }

pub spec fn with_call(record: Record, made: Call?) -> Record {
  call = made else return record
  if record.uncommitted == call {
    record
  } else {
    Record { calls: record.calls + [call], uncommitted: call }
  }
}

spec fn with_event(record: Record, event: Event, code: [Instruction]) -> Record {
  match event {
    :perform(at, :act(call)) => with_call(record, Call {
      line: code.get(at)?.line else 0,
      action: call.action,
      arguments: call.arguments,
    })
    :commit(_) => Record { calls: record.calls }
    else => record
  }
}

pub type Supply {
  pub readonly board: read Board,
  pub readonly is_dark: Bool,
  pub readonly cuts: Set<Int>,  // those that are still to come
  pub readonly moment: Int = 0,
  pub step: Size = 0,  // the one that's running
  pub readonly charge: Int = 0,  // what would be left if nothing had come in since waking up
  pub readonly has_committed: Bool = false,  // since waking up
  pub readonly record: ProofOnly<Record> = proof_only(Record {}),

  // A `wait` has passed, and no chosen cut has come since.
  pub readonly is_uncut: ProofOnly<Bool> = proof_only(false),
}

pub spec fn Supply.is_full(self) -> Bool {
  not @has_committed and @charge == @board.budget - @board.costs.of(:wake)
}

// Once a charge has paid for a commit, it has done its job, and it may run out at any point.
pub spec fn Supply.can_pay(self, energy: Int) -> Bool { @has_committed or energy <= @charge }

// The most times that the power can fail before the next commit.
pub spec fn Supply.cuts_to_come(self) -> Int {
  @cuts.size + if @has_committed { 1 } else { 0 }
}

pub spec fn cost_of(event: Event, code: [Instruction], board: Board) -> Int {
  match event {
    :restore(_, _) => board.costs.of(:restore)
    :wait => board.costs.of(:gauge)
    :save(_, _, _) => board.costs.of(:save)
    :perform(at, _) => if code.get(at) is some(instruction) {
      price(instruction.kind, board)
    } else {
      0
    }
    :commit(_) => board.costs.of(:commit)
  }
}

// Wakes the controller for the first time.
pub fn Supply.start(board: Board, weather: Weather, observe: fn(Entry)) -> Supply {
  claim result.is_full() and result.step == 0 and result.board == board
  claim result.record == Record {} and not result.is_uncut
  claim result.is_dark == weather.is_dark and result.moment == 1
  claim every moment: Int { result.cuts.has(moment) == weather.cuts.has(moment) }

  var supply = Supply { board, is_dark: weather.is_dark, cuts: Set.of(weather.cuts) }
  supply.wake(observe)
  supply
}

// Powers one operation and returns true, or else cuts the power, brings it back and returns false.
pub fn Supply.power(edit self, event: Event, code: [Instruction], observe: fn(Entry)) -> Bool {
  // From waking up to the first commit, nobody asks for more than is left of one charge.
  proved require @can_pay(cost_of(event, code, @board))
  proved require every instruction in code { instruction.energy == price(instruction.kind, @board) }

  // The power fails at a chosen moment, or in the dark if even one unit is lacking, and never else.
  spec is_short = old @is_dark and cost_of(event, code, old @board) > old @charge
  claim result == not ((old @cuts).has(old @moment) or is_short)
  claim @is_dark == old @is_dark and @moment == old @moment + 1
  claim every moment: Int {
    @cuts.has(moment) == ((old @cuts).has(moment) and moment != old @moment)
  }

  claim if result {
    @charge == max(old @charge - cost_of(event, code, @board), 0)
      and @has_committed == (old @has_committed or event is :commit(_))
  } else {
    @is_full() and @cuts_to_come() < (old self).cuts_to_come()
  }

  claim @cuts.size == old @cuts.size - if (old @cuts).has(old @moment) { 1 } else { 0 }
  claim @is_uncut == (old @is_uncut and not (old @cuts).has(old @moment))
  claim @record == if result { with_event(old @record, event, code) } else { old @record }

  energy = energy_for(event, code, @board.costs)
  is_drained = @is_dark and energy > @charge
  if is_drained and not @has_committed { panic("a step needs more than one charge") }

  @is_uncut = proof_only(@is_uncut and not @cuts.has(@moment))
  is_chosen = @cuts.swap_remove(@moment)
  if is_chosen or is_drained {
    during: Event? = if is_chosen or @charge == 0 { none } else { event }
    observe(Entry { moment: @moment, step: @step, happening: :power_cut(during) })
    @wake(observe)
    return false
  }

  @charge = max(@charge - energy, 0)
  if event is :commit(_) { @has_committed = true }
  @record = proof_only(with_event(@record, event, code))
  @moment += 1
  observe(Entry { moment: @moment, step: @step, happening: :operation(event) })
  true
}

// Measures the charge, and returns true if the step can go on. Otherwise the power has failed or
// the controller has slept, and it has woken up again.
pub fn Supply.wait(edit self, needs: Int, code: [Instruction], observe: fn(Entry)) -> Bool {
  spec gauge = (old self).board.costs.of(:gauge)
  proved require @can_pay(gauge) and needs >= 0
  proved require if @is_full() { gauge + needs <= @charge }
  proved require every instruction in code { instruction.energy == price(instruction.kind, @board) }

  // A full charge never sleeps, so only a chosen cut can hold it up.
  claim if (old self).is_full() { result or (old @cuts).has(old @moment) }

  // It goes on unless a chosen cut comes first, or it's dark and too little would be left.
  spec is_short = old @is_dark and old @charge - gauge < needs
  claim result == not ((old @cuts).has(old @moment) or is_short)
  claim @is_dark == old @is_dark and @record == old @record and @cuts.size <= old @cuts.size
  claim if (old @cuts).has(old @moment) { @cuts.size < old @cuts.size }
  claim if result {
    @charge == max(old @charge - gauge, 0)
      and @has_committed == old @has_committed
      and @cuts.size == old @cuts.size
      and @is_uncut
  } else {
    @is_full()
  }

  if not @power(:wait, code, observe) { return false }
  @is_uncut = proof_only(not @is_dark or @charge >= needs)
  if not @is_dark or @charge >= needs { return true }

  happening: Happening = if @cuts.swap_remove(@moment) { :power_cut(none) } else { :sleep }
  observe(Entry { moment: @moment, step: @step, happening })
  @wake(observe)
  false
}

fn Supply.wake(edit self, observe: fn(Entry)) {
  @charge = @board.budget - @board.costs.of(:wake)
  @has_committed = false
  @moment += 1
  observe(Entry { moment: @moment, step: @step, happening: :wake })
}

fn energy_for(event: Event, code: [Instruction], costs: Costs) -> Int {
  match event {
    :restore(_, _) => costs.of(:restore)
    :wait => costs.of(:gauge)
    :save(_, _, _) => costs.of(:save)
    :perform(at, _) => code[at].energy
    :commit(_) => costs.of(:commit)
  }
}
