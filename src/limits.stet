// The limits on a program's nesting and size, which README.md and NOTES.md give.
//
// Statements and expressions are walked by recursion, so all but `max_size` are there to keep that
// within the stack. test/run.sh tries them all at once.

// How deeply braces can nest.
pub const max_braces = 1000

// How deeply braces, `else if`s and calls can nest, all counted together. The parser doesn't follow
// calls, so the cutter counts again with those.
pub const max_nesting = 2500

pub const max_parentheses = 1000

// How deeply `-x`, `!x` and indexes can nest, all counted together.
pub const max_signs_and_indexes = 1000

// The binary operators in one expression, including any in its indexes.
pub const max_operators = 1000

// The statements and values in the program or a procedure. The cutter copies a procedure to each
// call, so a few lines can stand for more than memory holds.
pub const max_size = 10_000_000
