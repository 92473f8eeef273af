// Reads a controller program. Every name has to be declared before it's used.
import scan
import ./expressions { Expression, Length, Operator, Place, Variable, Word }
import ./limits
import ./memory { Memory }
import ./program {
  Action, Board, Costs, Declared, Energy, Operation, Program, Sensor, Statement, StatementKind,
}

part parser/declarations, parser/expressions, parser/statements

const digits = ascii_set("0123456789")
const word_bytes = ascii_set_where(c => c is 'a'..='z' | 'A'..='Z' | '0'..='9' | '_')

const keywords: List<Text> = [
  "action", "break", "budget", "const", "cost", "else", "false", "fn", "for", "headroom", "if",
  "in", "read", "repeatable", "sensor", "stored", "together", "true", "unrepeatable", "var",
  "while",
]

type Meaning =
  | constant(Word)
  | variable(Size)
  | sensor(Size)
  | action(Size)
  | procedure(Size, parameters: List<Place>, size: Int, first_loop: Size?)

type Parser {
  input: scan.Scanner,
  lines: scan.LineIndex,
  names: Map<Text, Meaning> = Map(),  // those in scope, with the innermost last
  budget: Energy? = none,
  headroom: Energy? = none,
  costs: Map<Operation, Energy> = Map(),
  sensors: List<Sensor> = [],
  actions: List<Action> = [],
  variables: List<Declared> = [],
  procedures: List<List<Statement>> = [],
  operator_count: Int = 0,  // in the expression that's being read
  loop_depth: Int = 0,
  first_loop: Size? = none,  // where it starts, in this procedure or body so far, or in its calls
  first_together: Size? = none,  // where it starts, in the whole program
  is_together: Bool = false,  // The statements that are being read are in a `together` block.
  size: Int = 0,  // The statements and values in this procedure or body so far, and in its calls.
}

pub fn parse(text: Str) -> Program fails scan.ParseError {
  source = text.trim_prefix("\u{feff}")  // Some editors begin a file with a byte-order mark.
  input = scan.new(source, scan.Comments { line: "//" })
  var parser = Parser { input, lines: scan.LineIndex.new(source) }
  body = parser.top_level() catch TooDeep(_) {
    fail parser.input.error("this is nested too deeply")
  }

  Program { board: parser.board(), procedures: parser.procedures, body }
}

fn Parser.top_level(edit self) -> List<Statement> {
  var body = List<Statement>()
  while @input.skip_to_token() is not none {
    if not @declaration() { @statement(edit body) }
  }

  body
}

fn Parser.eat_keyword(edit self, keyword: Str) -> Bool { @input.eat_keyword(keyword, word_bytes) }

// Returns where the next token starts, for a message about it.
fn Parser.token_start(edit self) -> Size {
  _ = @input.skip_to_token()
  @input.offset()
}

fn Parser.name(edit self) -> Text {
  start = @token_start()
  word: Text = @input.eat_word(word_bytes)
  if word.is_empty() or word[0].is_digit() { fail @input.error_at(start, "expected a name") }
  if keywords.has(word) {
    fail @input.error_at(start, "expected a name, but `{word}` is a keyword")
  }

  word
}

fn Parser.new_name(edit self) -> Text {
  start = @token_start()
  name = @name()
  if @names.has(name) { fail @input.error_at(start, "`{name}` is already declared") }
  name
}

fn Parser.known_name(edit self) -> (Text, Meaning) {
  start = @token_start()
  name = @name()
  meaning = @names.get(name) else fail @input.error_at(start, "`{name}` isn't declared")
  (name, meaning)
}

// Drives a loop over the items between parentheses, given how many have been read.
fn Parser.has_another_item(edit self, count: Size) -> Bool {
  if count == 0 { @input.expect_token("(") }
  if @input.eat_token(")") { return false }
  if count > 0 and not @input.eat_token(",") { fail @input.error("expected `,` or `)`") }
  true
}
