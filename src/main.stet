// The `blackout` command. Only this module reads files or prints.
import cli
import io
import system
import ./blocks
import ./comparison { Comparison, GivenUp }
import ./cutter
import ./energy
import ./fidelity
import ./flags
import ./listing
import ./parser
import ./program { Board, Energy, Program }
import ./readings { Readings }
import ./replay
import ./report
import ./search { TooCostly }
import ./steps { Step }
import ./supply { Weather }
import ./timeline
import ./verdict

// Cuts a controller program into steps that survive power cuts.
type Command =
  | compile(program: cli.File, CompileOptions)  // print the program as restartable steps
  // run the steps with power cuts, and compare the totals
  | replay(program: cli.File, ReplayOptions)

data CompileOptions {
  budget: Energy?,  // the energy in one charge, in place of the program's own
}

data ReplayOptions {
  readings: List<cli.File>,  // each sensor's values, as lines like `probe 41 39`
  cut: List<Text>,  // cut the power after these numbers of operations, as in 12,40
  dark: Bool,  // also cut the power whenever one charge is used up
  trace: Bool,  // print each operation with its number
  without_saves: Bool,  // leave out saving and restoring, to see what they prevent
  budget: Energy?,  // the energy in one charge, in place of the program's own
  max_operations: Size = 100_000_000,  // give up on a run that's longer than this
}

Command is cli.Cli

ReplayOptions is cli.Cli {
  readings as "--readings FILE", cut as "--cut MOMENTS", budget as "--budget ENERGY"
}

CompileOptions is cli.Cli { budget as "--budget ENERGY" }

// A mistake in one of the user's files.
type Refused { message: Text }

type Compiled { program: Program, steps: List<Step> }

// A line may end with CR LF or a lone CR, but the parsers end lines, and so comments, only at LF.
fn read_with_line_feeds(file: cli.File) -> Text {
  io.read_text(file.path()).replace("\r\n", "\n").replace("\r", "\n")
}

fn load(file: cli.File, budget: Energy?) -> Compiled {
  claim if succeeds {
    fidelity.is_faithful(result.steps, result.program)
      and replay.are_restartable(result.steps)
      and blocks.are_sound(result.steps, result.program.board)
      and every step in result.steps { energy.fits_one_charge(step, result.program.board) }
  }

  source = read_with_line_feeds(file)
  var program = parser.parse(source) catch e {
    fail Refused { message: "{file.text()}:{e.line}:{e.column}: error: {e.message}" }
  }

  if budget is some(amount) { program.board.budget = amount }
  steps = cutter.cut(program) catch e {
    fail Refused {
      message: match e {
        TooCostly(problem) => too_costly(file.text(), problem, program.board.budget)
        TooDeep(_) => "{file.text()}: error: the calls are nested too deeply"
      },
    }
  }

  unprotected = flags.outside_blocks(steps, program.board)
  for flag in flags.find(steps, program) {
    warning = report.warning(flag, is_in_block: not unprotected.has(flag), program.board)
    Log.line(system.unquoted_line("{file.text()}:{flag.line}: warning: {warning}"))
  }

  Compiled { program, steps }
}

fn too_costly(file: Str, problem: TooCostly, budget: Energy) -> Text {
  shortfall = "needs {problem.needs}, but the budget is {budget}"
  match problem.work {
    :empty_step => "{file}: error: waking up and committing {shortfall}"
    :statement(line) => "{file}:{line}: error: a step with just this statement {shortfall}"
    :block(line) => "{file}:{line}: error: this block {shortfall}"
  }
}

fn compile_command(file: cli.File, options: CompileOptions) -> u8 {
  compiled = load(file, options.budget)
  io.with_stdout(print => print(listing.render(compiled.program.board, compiled.steps)))
  0
}

fn load_readings(files: [cli.File], program: Program) -> Readings {
  var readings = Readings.empty(program.board.sensors)
  for file in files {
    text = read_with_line_feeds(file)
    later = Readings.parse(text, program.board.sensors) catch e {
      fail Refused { message: "{file.text()}:{e.line}: error: {e.message}" }
    }

    readings.append(later)
  }

  readings
}

fn parse_moments(lists: [Text]) -> List<Int>? {
  var moments = List<Int>()
  for list in lists {
    for item in list.split(',') {
      moment = try item.trim().to_int()
      if moment < 1 { return none }
      moments.push(moment)
    }
  }

  moments
}

fn replay_command(file: cli.File, options: ReplayOptions) -> u8 {
  // With its saves, no program that compiles can give two runs that differ.
  claim if succeeds and not options.without_saves { result != 3 }

  // The verdict is on the runs that were made, and its exit code is the command's.
  claim before give_verdict(judged, _) {
    last comparison.compare returned made and identical(made, judged)
  }

  claim if succeeds {
    after comparison.compare returned _ { last give_verdict returned code and result == code }
  }

  // A replay that's given up on has no verdict, and exits with 3 only if it may lack a save.
  claim after comparison.compare failed GivenUp { run } {
    give_verdict never called
      and succeeds
      and result == if run is :interrupted and options.without_saves { 3 } else { 1 }
  }

  cuts = parse_moments(options.cut)
    else return cli.report(cli.invalid("blackout", "--cut takes numbers from 1 up, as in 12,40"))
  var compiled = load(file, options.budget)
  if options.without_saves {
    replay.remove_saves(edit compiled.steps, compiled.program.board)
  }

  Compiled { program, steps } = take compiled
  readings = load_readings(options.readings, program)
  weather = Weather { cuts, is_dark: options.dark }
  names = listing.Names.new(program.board)
  limit = options.max_operations
  result = comparison.compare(program, steps, readings, weather, limit, entry => {
    if options.trace { Console.print(timeline.describe(entry, steps, names)) }
  }) catch GivenUp { run } {
    problem = "the {run.name} run is still running after {limit} operations"
    message = "{file.text()}: error: {problem}; raise --max-operations if it does end"
    code: u8 = if run is :interrupted and options.without_saves { 3 } else { 1 }
    return io.report(code, system.unquoted_line(message))
  }

  if options.trace { Console.print("") }
  give_verdict(result, program.board)
}

fn give_verdict(runs: Comparison, board: Board) -> u8 {
  claim if succeeds {
    io.printed() == report.render(runs, board).bytes
      and result == verdict.exit_code(runs.uninterrupted, runs.interrupted, board)
  }

  text = report.render(runs, board)
  io.with_stdout(print => print(text))
  verdict.exit_code(runs.uninterrupted, runs.interrupted, board)
}

fn main() -> u8 {
  command = cli.read<Command>("blackout") catch e { return cli.report(e) }
  match command {
    :compile(file, options) => compile_command(file, options)
    :replay(file, options) => replay_command(file, options)
  } catch failure {
    match failure {
      Refused(refused) => io.report(1, system.unquoted_line(refused.message))
      io.Error(error) => io.report(2, "blackout: {error}")
    }
  }
}
