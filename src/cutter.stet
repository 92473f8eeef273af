// Cuts a program into steps. It adds statements to the current step until the next one wouldn't
// fit. A step also ends at a reading or an action, at the top of a loop, and where paths from
// different steps meet. A `together` block has steps of its own, and is all that "block" means
// here.
import ./blocks
import ./energy
import ./expressions { Expression }
import ./fidelity
import ./hazards
import ./limits
import ./program { Board, Program, Statement }
import ./saving { Usage }
import ./search { Overrun, TooCostly, Work }
import ./steps { Instruction, Kind, Needs, Outside, Step }
import ./trail { Trail }

// Placing a step's saves, and checking them, takes time that grows with the square of its length.
// So a step takes no more statements once it has this many instructions, whatever the budget.
const long_step = 1000

// A step that can take more code. `used` is for the costliest path to that point, and always leaves
// room for a commit.
type OpenStep { step: Size, used: Int, usage: Usage }

// An exit whose next step isn't known yet.
type LooseExit { step: Size, at: Size }

// All the ways to reach the next statement.
type Ends { open: OpenStep? = none, exits: List<LooseExit> = [] }

fn Ends.is_unreachable(self) -> Bool { @open is none and @exits.is_empty() }

// Makes one attempt, with one budget, at either the whole program or one block.
type Cutter {
  board: read Board,
  procedures: [List<Statement>],
  budget: Int,
  is_together: Bool = false,  // It's cutting a block.
  steps: List<Step> = [],
  breaks: List<LooseExit> = [],  // out of the loops that are being cut
  has_retried_a_block: Bool = false,

  // These are only for an Overrun.
  fullest: Int = 0,  // the most that any step needs so far
  trail: Trail = Trail.new(),
}

// Headroom can change the steps only by having a block retried, so its test needs to know of that.
type ProgramCut { steps: List<Step>, has_retried_a_block: Bool }

// A block's steps, numbered from 0, and the charge that it needs.
type BlockCut { steps: List<Step>, exits: List<LooseExit>, needs: Int }

pub fn cut(program: Program) -> List<Step> fails TooCostly | TooDeep {
  claim if succeeds {
    every step in result { energy.fits_one_charge(step, program.board) }
  }

  claim if succeeds {
    every step in result { hazards.is_restartable(step.code) }
  }

  claim if succeeds { blocks.are_sound(result, program.board) }
  claim if succeeds { fidelity.is_faithful(result, program) }

  steps = propose_steps(program)

  // The cutter isn't proved, so its work is checked by functions that are.
  for step in steps {
    if not energy.is_within_budget(step, program.board) {
      panic("the cutter made a step that exceeds the budget")
    }

    if not hazards.saves_enough(step.code) { panic("the cutter left out a save") }
    if not blocks.waits_for_enough(step, steps, program.board) {
      panic("the cutter made a block that could run out of charge, or never start")
    }
  }

  if not fidelity.follows_source(steps, program) {
    panic("the cutter changed what the program does")
  }

  steps
}

fn propose_steps(program: Program) -> List<Step> {
  costs = program.board.costs
  needs = costs.of(:wake) + costs.of(:commit)
  if needs > program.board.budget { fail TooCostly { work: :empty_step, needs } }

  found = cut_program(program, program.board.budget) catch Overrun(overrun) {
    search.retry(overrun, budget => cut_program(program, budget)) else fail overrun.problem
  }

  found.steps
}

fn cut_program(program: Program, budget: Int) -> ProgramCut {
  var cutter = Cutter { board: program.board, procedures: program.procedures, budget }
  start = Ends { open: cutter.start_step(Ends {}) }
  _ = cutter.close(cutter.statements(program.body, start))  // A loose exit ends the program.
  ProgramCut { steps: cutter.steps, has_retried_a_block: cutter.has_retried_a_block }
}

fn Cutter.statements(edit self, body: [Statement], take ends: Ends) -> Ends {
  max_depth limits.max_nesting + 1  // The program's body isn't nested.

  for statement in body {
    if ends.is_unreachable() { break }
    ends = @statement(statement, ends)
  }

  ends
}

fn Cutter.statement(edit self, statement: Statement, take ends: Ends) -> Ends {
  line = statement.line
  after = match statement.kind {
    :assign(place, value) => Ends { open: @add(:assign(place, value), line, ends) }
    :sense(place, sensor) => @add_exit(:sense(place, sensor), line, ends)
    :act(action, arguments) => @add_exit(:act(action, arguments), line, ends)
    :branch(condition, then, otherwise) => @branch(condition, then, otherwise, line, ends)
    :repeat(condition, body) => @repeat(condition, body, line, ends)
    :together(body) => @together(body, line, ends)
    :call(procedure) => @statements(@procedures[procedure], ends)
    :leave_loop => {
      @breaks.append(@close(ends))
      Ends {}
    }
  }

  // At no budget can a write in or before a loop or a block spare a save after it. So on the trail,
  // each counts as a whole charge.
  if statement.kind is :repeat(_, _) | :together(_) and not @is_together { @trail.spend(@budget) }
  after
}

// Adds an instruction to the open step, or else to a new one.
fn Cutter.add(edit self, kind: Kind, line: Int, take ends: Ends) -> OpenStep {
  var instruction = Instruction { kind, line, energy: energy.of_statement(kind, @board) }
  has_room = ends.open is some(current)
    and @needs(current, instruction) <= @budget
    and @steps[current.step].code.size < long_step
  var open = if has_room and ends.exits.is_empty() {
    (take ends.open) else panic("a step with room is open")
  } else {
    @start_step(ends)
  }

  needs = @needs(open, instruction)
  if needs > @budget {
    fail @overrun(:statement(line), needs, least: @least_for_statement(instruction, needs))
  }

  @fullest = max(@fullest, needs)
  @trail.add(instruction)
  instruction.saves = open.usage.must_save(kind)
  open.usage.record(kind)
  open.used += energy.with_saving(instruction, @board.costs)
  @steps[open.step].code.push(instruction)
  open
}

// Returns what the step would cost if it ended with this instruction, which it may have to save
// for.
fn Cutter.needs(self, open: OpenStep, instruction: Instruction) -> Int {
  as_placed = Instruction { ..instruction, saves: open.usage.must_save(instruction.kind) }
  open.used + energy.with_saving(as_placed, @board.costs) + @board.costs.of(:commit)
}

fn Cutter.add_exit(edit self, outside: Outside, line: Int, take ends: Ends) -> Ends {
  step = @add(:exit(outside, none), line, ends).step
  Ends { exits: [LooseExit { step, at: @steps[step].code.size - 1 }] }
}

// Adds an instruction that stands for no statement, and returns its position.
fn Cutter.add_free(edit self, step: Size, kind: Kind) -> Size {
  @steps[step].code.push(Instruction { kind, line: 0, energy: 0 })
  @steps[step].code.size - 1
}

// Makes the jump at this position land on the next instruction that's added.
fn Cutter.land_jump(edit self, step: Size, at: Size) {
  edit code = @steps[step].code
  distance = code.size - at - 1
  match edit code[at].kind {
    :branch(_, skip) | :otherwise(skip) => skip = distance
    else => panic("only a jump can land")
  }
}

fn Cutter.close(edit self, take ends: Ends) -> List<LooseExit> {
  if ends.open is some(open) {
    at = @add_free(open.step, :exit(:nothing, none))
    ends.exits.push(LooseExit { step: open.step, at })
  }

  ends.exits
}

fn Cutter.connect(edit self, take ends: Ends, step: Size) {
  for exit in @close(ends) {
    :exit(_, next) = edit @steps[exit.step].code[exit.at].kind else panic("only an exit is loose")
    next = step
  }
}

// Returns an empty step that all of the ends lead to.
fn Cutter.start_step(edit self, take ends: Ends) -> OpenStep {
  if ends.open is some(open) and ends.exits.is_empty() and @steps[open.step] == Step {} {
    return open
  }

  step = @steps.size
  @connect(ends, step)
  @steps.push(Step {})
  OpenStep { step, used: @board.costs.of(:wake), usage: Usage.new() }
}

fn Cutter.branch(
  edit self,
  condition: Expression,
  then: [Statement],
  otherwise: [Statement],
  line: Int,
  take ends: Ends,
) -> Ends {
  open = @add(:branch(condition, 0), line, ends)
  var jump: Size = @steps[open.step].code.size - 1
  (first, first_energy) = @arm(then, open)
  if not otherwise.is_empty() {
    over_second = @add_free(open.step, :otherwise(0))
    @land_jump(open.step, jump)
    jump = over_second
  }

  (second, second_energy) = @arm(otherwise, open)
  @land_jump(open.step, jump)
  _ = @add_free(open.step, :end_branch)
  @trail.spend(max(first_energy, second_energy))
  @join(first, second)
}

// Cuts one arm of a branch. Returns its ends, and the energy that it would add to the trail.
fn Cutter.arm(edit self, body: [Statement], take open: OpenStep) -> (Ends, Int) {
  fork = @trail.fork()
  ends = @statements(body, Ends { open })
  spent = @trail.end_arm(fork, goes_on: not ends.is_unreachable())
  (ends, spent)
}

fn Cutter.join(edit self, take first: Ends, take second: Ends) -> Ends {
  if edit first.open is some(a) and second.open is some(b) {
    if a.step != b.step { return Ends { exits: @close(first) + @close(second) } }
    a.used = max(a.used, b.used)
    a.usage.merge(b.usage)
  }

  Ends { open: first.open else second.open, exits: first.exits + second.exits }
}

fn Cutter.repeat(
  edit self,
  condition: Expression,
  body: [Statement],
  line: Int,
  take ends: Ends,
) -> Ends {
  outer_breaks = @breaks.size
  top = @start_step(ends)
  if condition is :number(value) and value != 0 {
    @connect(@statements(body, Ends { open: top }), top.step)
    return Ends { exits: @breaks.split_off(outer_breaks) }
  }

  open = @add(:branch(condition, 0), line, Ends { open: top })
  @connect(@statements(body, Ends { open }), top.step)
  @land_jump(top.step, 0)
  _ = @add_free(top.step, :end_branch)
  Ends { open, exits: @breaks.split_off(outer_breaks) }
}

fn Cutter.together(edit self, body: [Statement], line: Int, take ends: Ends) -> Ends {
  if @is_together { return @statements(body, ends) }
  first = @start_step(ends).step
  block = @cut_block(body, line, @budget) catch Overrun(overrun) {
    @has_retried_a_block = true
    search.retry(overrun, budget => @cut_block(body, line, budget)) else {
      // Steps that ended for lack of charge add commits that a large enough budget wouldn't need.
      needs = @cut_block(body, line, Int.max_value()).needs
      fail TooCostly { work: :block(line), needs }
    }
  }

  @place_block(block, first)
}

// Cuts a block that isn't in another. Nothing around it shares its steps, so it gets a new cutter,
// whose budget may be another.
fn Cutter.cut_block(self, body: [Statement], line: Int, budget: Int) -> BlockCut {
  var cutter = Cutter { board: @board, procedures: @procedures, budget, is_together: true }
  var open = cutter.start_step(Ends {})
  cutter.steps[0].role = :first(line, Needs {})
  starting = energy.for_starting(cutter.steps[0].role, @board.costs)
  open.used = starting
  exits = cutter.close(cutter.statements(body, Ends { open }))

  // A block has no loops, so each of its steps leads only to later ones.
  for step in reverse 1..cutter.steps.size {
    cutter.steps[step].role = :later(cutter.needs_from(step))
  }

  whole = cutter.needs_from(0)
  cutter.steps[0].role = :first(line, whole)

  // A full charge has to pass the `wait`, or the controller would sleep for ever.
  needs = starting + max(whole.with_restoring, energy.to_wait_for(whole, @board))
  if needs > budget {
    fail cutter.overrun(:block(line), needs, least: cutter.least_for_block(starting))
  }

  BlockCut { steps: cutter.steps, exits, needs }
}

// Puts a block's steps in place of the last step, which is empty, and numbers them to match.
fn Cutter.place_block(edit self, take block: BlockCut, first: Size) -> Ends {
  for edit step in block.steps {
    for edit instruction in step.code {
      if edit instruction.kind is :exit(_, some(next)) { next += first }
    }
  }

  for edit exit in block.exits { exit.step += first }
  @steps.truncate(first)
  @steps.append(take block.steps)
  Ends { exits: block.exits }
}

fn Cutter.needs_from(self, step: Size) -> Needs {
  energy.needs_in_block(@steps[step].code, @steps, @board)
    else panic("every path through a step commits")
}

// The budget only decides whether a statement fits, and all that did would still fit `fullest`. So
// every budget from that up to this one makes the same steps, and fails too. A block on the way
// might be cut otherwise, or refused, but that changes no step around it.
fn Cutter.overrun(self, work: Work, needs: Int, least: Int) -> Overrun {
  Overrun { problem: TooCostly { work, needs }, least, most: @fullest - 1 }
}

// This instruction `needs` too much in a step of its own. Sharing a step only adds to that, unless
// it spares the instruction its save.
fn Cutter.least_for_statement(self, instruction: Instruction, needs: Int) -> Int {
  before = @trail.least_to_spare(instruction) else return needs
  min(needs, @board.costs.of(:wake) + before + instruction.energy + @board.costs.of(:commit))
}

// However the block is cut, its `wait` is for its costliest path, at least one commit and the
// headroom, and a full charge has to pass that after `starting`.
fn Cutter.least_for_block(self, starting: Int) -> Int {
  starting + @trail.spent + @board.costs.of(:commit) + @board.headroom
}
