// Makes up programs that use every kind of statement on a few variables, so that reads and writes
// often collide.
import random

const declarations = `
  stored x = 1 stored y = 2 stored z stored a[3] stored one[1]
  sensor probe cost 9 sensor scale cost 4
  action chill(on) cost 7 repeatable action pay(who, cents) cost 12
  var w = 3
  `

type Procedure { name: Text, parameter_count: Int, has_loop: Bool }

pub type Author {
  rng: random.Rng,
  has_blocks: Bool,  // Some statements are `together` blocks.
  is_together: Bool = false,
  name_count: Int = 0,
  procedures: List<Procedure> = [],
  locals: List<Text> = [],  // the parameters and working variables that are in scope
}

pub fn Author.new(seed: Int, has_blocks: Bool = false) -> Author {
  Author { rng: random.new(seed), has_blocks }
}

pub fn Author.below(edit self, limit: Int) -> Int { @rng.below(limit) }

pub fn Author.source(edit self) -> Text {
  var source = "{declarations}\n"
  if @has_blocks { source.add("cost gauge {@below(9)}\n") }
  if @has_blocks and @below(2) == 0 { source.add("headroom {@below(40)}\n") }
  for _ in 0..@below(3) {
    name = @new_name()
    parameters = List.filled_by(@below(4), index => "p{index}")
    @locals = parameters
    source.add("fn {name}({parameters.join(", ")}) \{\n")
    for parameter in parameters { source.add("z = {parameter} - z\n") }
    body = @statements(1, false)
    source.add("{body}}\n")
    @locals.clear()
    has_loop = body.contains("for ")
      or body.contains("while ")
      or @procedures.any(other => other.has_loop and body.contains("{other.name}("))
    @procedures.push(Procedure { name, parameter_count: parameters.size, has_loop })
  }

  for _ in 0..4 { source.add(@statements(3, false)) }
  source
}

pub fn Author.readings(edit self) -> Text {
  var text = ""
  for _ in 0..@below(25) { text.add("probe {@below(7) - 2}\nscale {@below(5)}\n") }
  text
}

fn Author.new_name(edit self) -> Text {
  @name_count += 1
  "n{@name_count}"
}

fn Author.pick(edit self, choices: [Str]) -> Text { choices[@below(choices.size)] }

fn Author.place(edit self) -> Text {
  match @below(40) {
    0 => "a[{@pick(["x", "y"])}]"  // This may be out of range.
    1..=5 => "a[{@below(3)}]"
    6..=12 => "a[({@expression(1)} % 3 + 3) % 3]"
    13..=20 if not @locals.is_empty() => {
      index = @below(@locals.size)
      @locals[index]
    }
    else => @pick(["x", "y", "z", "w", "one[0]"])
  }
}

fn Author.expression(edit self, depth: Int) -> Text {
  match @below(if depth == 0 { 3 } else { 8 }) {
    0 => "{@below(5)}"
    1 | 2 => @place()
    3 => "({@expression(depth - 1)} {@pick(["/", "%"])} {@pick(["2", "3", "3", "2", "y"])})"
    4 => "{@pick(["- ", "!"])}{@expression(depth - 1)}"
    else => {
      symbol = @pick(["+", "+", "+", "-", "*", "<", "<=", ">", ">=", "==", "!=", "&&", "||"])
      "({@expression(depth - 1)} {symbol} {@expression(depth - 1)})"
    }
  }
}

fn Author.statements(edit self, depth: Int, is_in_loop: Bool) -> Text {
  outer_count = @locals.size
  var text = ""
  for _ in 0..@below(6) { text.add("{@statement(depth, is_in_loop)}\n") }
  @locals.truncate(outer_count)
  text
}

fn Author.block(edit self, depth: Int, is_in_loop: Bool) -> Text {
  "\{\n{@statements(depth - 1, is_in_loop)}}"
}

fn Author.together(edit self, depth: Int) -> Text {
  was_together = replace(edit @is_together, true)
  body = @block(depth, false)
  @is_together = was_together
  "together {body}"
}

fn Author.statement(edit self, depth: Int, is_in_loop: Bool) -> Text {
  if @has_blocks and depth > 0 and @below(5) == 0 { return @together(depth) }
  match @below(if depth == 0 { 16 } else if @is_together { 23 } else { 25 }) {
    0 => "{@place()} = read({@pick(["probe", "scale"])})"
    1 => if @below(2) == 0 { "chill({@expression(1)})" } else { "pay({@place()}, {@place()})" }
    2 if is_in_loop => "break"
    3 if not @procedures.is_empty() => {
      index = @below(@procedures.size)
      procedure = copy @procedures[index]
      if @is_together and procedure.has_loop { return "pay(x, y)" }
      arguments = List.filled_by(procedure.parameter_count, _ => @expression(1))
      "{procedure.name}({arguments.join(", ")})"
    }
    4 | 5 => {
      name = @new_name()
      value = if @below(5) == 0 { "read(scale)" } else { @expression(2) }
      @locals.push(name)
      "var {name} = {value}"
    }
    6 => "{@place()} {@pick(["*=", "/=", "%="])} {@pick(["2", "3", "-2", "3", "y"])}"
    16..=18 => "if {@expression(1)} {@block(depth, is_in_loop)}"
    19..=22 => "if {@expression(1)} {@block(depth, is_in_loop)} else {@block(depth, is_in_loop)}"
    23 => "for {@new_name()} in 0..{@below(4)} {@block(depth, true)}"
    // Each time round takes a reading, so the loop ends when they run out, if not before.
    24 =>
      "while {@pick(["true", "x < y", "w"])} \{ w = read(probe)\n{@statements(depth - 1, true)}}"
    else => "{@place()} {@pick(["=", "=", "+=", "-="])} {@expression(2)}"
  }
}
