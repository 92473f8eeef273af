// The `blackout` command. Only this module reads files or prints.
import cli
import io
import system
import ./cutter
import ./flags
import ./listing
import ./parser
import ./program { Energy, Program }
import ./steps { Step }

// Cuts a controller program into steps that survive power cuts.
type Command =
  | compile(program: cli.File, CompileOptions)  // print the program as restartable steps

data CompileOptions {
  budget: Energy?,  // the energy in one charge, in place of the program's own
}

Command is cli.Cli
CompileOptions is cli.Cli { budget as "--budget ENERGY" }

// A mistake in one of the user's files.
type Refused { message: Text }

type Compiled { program: Program, steps: List<Step> }

fn load(file: cli.File, budget: Energy?) -> Compiled {
  source = io.read_text(file.path())
  var program = parser.parse(source) catch e {
    fail Refused { message: "{file.text()}:{e.line}:{e.column}: error: {e.message}" }
  }

  if budget is some(energy) { program.board.budget = energy }
  steps = cutter.cut(program) catch e {
    (place, what) = if e.line is some(line) {
      ("{file.text()}:{line}", "a step with just this statement")
    } else {
      ("{file.text()}", "waking up and committing")
    }

    fail Refused {
      message: "{place}: error: {what} needs {e.needs}, but the budget is {program.board.budget}",
    }
  }

  for flag in flags.find(steps, program.board.actions) {
    name = program.board.actions[flag.action].name
    warning = "`{name}` isn't declared repeatable, and a power cut just after it would repeat it"
    Log.line(system.unquoted_line("{file.text()}:{flag.line}: warning: {warning}"))
  }

  Compiled { program, steps }
}

fn compile(file: cli.File, options: CompileOptions) -> u8 {
  compiled = load(file, options.budget)
  io.with_stdout(print => print(listing.render(compiled.program.board, compiled.steps)))
  0
}

fn main() -> u8 {
  command = cli.read<Command>("blackout") catch e { return cli.report(e) }
  match command {
    :compile(file, options) => compile(file, options)
  } catch failure {
    match failure {
      Refused(refused) => io.report(1, system.unquoted_line(refused.message))
      io.Error(error) => io.report(2, "blackout: {error}")
    }
  }
}
