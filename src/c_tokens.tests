// Checks that the parser never accepts an expression that C would split into other tokens, or in
// which C would give a number another value.
import ./helpers { with_costs }
import ./parser

// From the C standard. A token is the longest of these that fits, or else one character.
const long_punctuators: List<Text> = [
  "<<=", ">>=", "->", "++", "--", "<<", ">>", "<=", ">=", "==", "!=", "&&", "||", "*=", "/=", "%=",
  "+=", "-=", "&=", "^=", "|=", "/*", "//",
]

// From README.md.
const symbols: List<Text> = [
  "+", "-", "*", "/", "%", "==", "!=", "<", "<=", ">", ">=", "&&", "||", "!", "(", ")",
]

const word_bytes = ascii_set_where(c => c is 'a'..='z' | '0'..='9' | '.')

fn first_token(text: Str) -> Text {
  if word_bytes.has(text[0]) { return text[..text.skip(0, word_bytes)] }
  long_punctuators.first_where(punctuator => text.starts_with(punctuator)) else return text[..1]
}

// Returns C's tokens with spaces between them and their numbers in decimal, or none if the language
// lacks one of them.
fn as_c_reads(text: Str) -> Text? {
  var tokens = List<Text>(), rest = text.trim()
  while not rest.is_empty() and not rest.starts_with("//") {
    token = first_token(rest)
    rest = rest[token.size..].trim()
    if token == "x" or symbols.has(token) {
      tokens.push(token)
    } else {
      tokens.push("{try token.parse_digits(if token.starts_with("0") { 8 } else { 10 })}")
    }
  }

  tokens.join(" ")
}

// Returns none if the expression is refused.
fn value_of(expression: Str) -> Int? {
  program = parser.parse(with_costs("const x = 3 stored y = ({expression}\n)")) catch _ {
    return none
  }

  program.board.variables[0].initial
}

test "a short expression is either refused or read as C reads it" {
  set_time_limit(120s)
  characters = "x018.+-*/%<>=!&|^~ ".char_list()
  start = "{each("", "x")}{characters[each(0..characters.size)]}"
  for second in characters {
    for third in characters {
      for fourth in characters {
        text = "{start}{second}{third}{fourth}"
        value = value_of(text) else continue
        spelled_out = as_c_reads(text) else panic("`{text}` has a token that the language lacks")
        expect (text, value_of(spelled_out)) == (text, value)
      }
    }
  }
}
