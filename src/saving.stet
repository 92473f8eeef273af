// Decides which writes need the old value saved first.
//
// A restarted step goes wrong if it reads a value that its interrupted attempt overwrote. So a
// write is saved if, on some path to it, the step has read what the variable held when the step
// began.
import ./expressions { Expression, Variable }
import ./steps { Kind }

// What a step has done so far, over all the paths to one point in it.
pub type Usage {
  exposed: Set<Variable>,  // Some path has read the first value, and hasn't saved it.
  settled: Set<Variable>,  // Every path has written the whole variable.
}

pub fn Usage.new() -> Usage { Usage { exposed: Set(), settled: Set() } }

pub fn Usage.must_save(self, kind: Kind) -> Bool {
  place = kind.target() else return false
  variable = place.variable
  @exposed.has(variable) or (not @settled.has(variable) and variables_read(kind).has(variable))
}

pub fn Usage.record(edit self, kind: Kind) {
  for variable in variables_read(kind) {
    if not @settled.has(variable) { @exposed.add(variable) }
  }

  // Saving one element says nothing about the next, so an array stays exposed.
  if kind.target() is some(place) and place.variable.length == 1 {
    @exposed.swap_remove(place.variable)
    @settled.add(place.variable)
  }
}

// Adds the paths that `other` describes.
pub fn Usage.merge(edit self, other: Usage) {
  @exposed.add_all(other.exposed)
  @settled.retain_all(other.settled)
}

fn variables_read(kind: Kind) -> List<Variable> {
  var variables = List<Variable>()
  if kind.target()?.index is some(index) { collect(index, edit variables) }
  match kind {
    :assign(_, value) | :branch(value, _) => collect(value, edit variables)
    :exit(:act(_, arguments), _) => for argument in arguments { collect(argument, edit variables) }
    :otherwise(_) | :end_branch | :exit(:nothing | :sense(_, _), _) => {}
  }

  variables
}

fn collect(expression: Expression, edit variables: List<Variable>) {
  match expression {
    :number(_) => {}
    :load(place) => {
      variables.push(place.variable)
      if place.index is some(index) { collect(index, edit variables) }
    }
    :binary(_, left, right) => {
      collect(left, edit variables)
      collect(right, edit variables)
    }
  }
}
