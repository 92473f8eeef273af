// Checks that a step saves enough to be restarted. This works backward from the step's end, and
// shares nothing with the forward pass that places the saves.
import ./expressions { Expression, Place, Variable }
import ./steps { Instruction, Kind }

pub spec fn mentions(expression: Expression, variable: Variable) -> Bool {
  match expression {
    :number(_) => false
    :load(place) =>
      place.variable == variable or (place.index is some(index) and mentions(index, variable))
    :binary(_, left, right) => mentions(left, variable) or mentions(right, variable)
  }
}

pub spec fn index_mentions(place: Place, variable: Variable) -> Bool {
  place.index is some(index) and mentions(index, variable)
}

pub spec fn reads(kind: Kind, variable: Variable) -> Bool {
  match kind {
    :assign(place, value) => index_mentions(place, variable) or mentions(value, variable)
    :branch(condition, _) => mentions(condition, variable)
    :exit(:sense(place, _), _) => index_mentions(place, variable)
    :exit(:act(_, arguments), _) => any argument in arguments { mentions(argument, variable) }
    :otherwise(_) | :end_branch | :exit(:nothing, _) => false
  }
}

pub spec fn writes(kind: Kind, variable: Variable) -> Bool {
  kind is :assign(place, _) | :exit(:sense(place, _), _) and place.variable == variable
}

// True if some path from `at` overwrites the variable without saving it, after its first value has
// been read. `was_read` says whether the path to `at` has already read it.
pub spec fn has_hazard(code: [Instruction], at: Int, variable: Variable, was_read: Bool) -> Bool {
  decreases code.size - at
  claim if result {
    any each in code { writes(each.kind, variable) and not each.saves }
  }

  instruction = code.get(at) else return false
  is_read = was_read or reads(instruction.kind, variable)
  if writes(instruction.kind, variable) {
    if is_read and not instruction.saves { return true }
    if variable.length == 1 { return false }  // Its first value is now saved, or was never needed.
  }

  match instruction.kind {
    :assign(_, _) | :end_branch => has_hazard(code, at + 1, variable, is_read)
    :branch(_, skip) => has_hazard(code, at + 1, variable, is_read)
      or has_hazard(code, at + 1 + skip, variable, is_read)
    :otherwise(skip) => has_hazard(code, at + 1 + skip, variable, is_read)
    :exit(_, _) => false
  }
}

pub spec fn is_restartable(code: [Instruction]) -> Bool {
  every variable: Variable { not has_hazard(code, 0, variable, false) }
}

pub fn saves_enough(code: [Instruction]) -> Bool {
  claim result == is_restartable(code)

  var checked = Set<Variable>()
  for at, instruction in code {
    invariant every variable in checked { not has_hazard(code, 0, variable, false) }
    invariant every each in code[..at] {
      each.saves or not (each.kind.target() is some(place) and not checked.has(place.variable))
    }

    if not instruction.saves and instruction.kind.target() is some(place) {
      if checked.add(place.variable) and is_endangered(code, place.variable) { return false }
    }
  }

  true
}

// Whether there's a hazard from one position on, for each kind of path that could lead there.
data Outlook { if_unread: Bool = false, if_read: Bool = false }

fn is_endangered(code: [Instruction], variable: Variable) -> Bool {
  claim result == has_hazard(code, 0, variable, false)

  var from = List.filled(code.size + 1, Outlook {})
  for at in reverse 0..code.size {
    invariant every later in at..=code.size {
      from[later].if_unread == has_hazard(code, later, variable, false)
        and from[later].if_read == has_hazard(code, later, variable, true)
    }

    instruction = code[at]
    var outlook = match instruction.kind {
      :assign(_, _) | :end_branch => from[at + 1]
      :branch(_, skip) => either(from[at + 1], from[at + 1 + skip])
      :otherwise(skip) => from[at + 1 + skip]
      :exit(_, _) => Outlook {}
    }

    if instruction.kind.target() is some(place) and place.variable == variable {
      if variable.length == 1 { outlook = Outlook {} }
      if not instruction.saves { outlook.if_read = true }
    }

    if is_read_by(instruction.kind, variable) { outlook.if_unread = outlook.if_read }
    from[at] = outlook
  }

  from[0].if_unread
}

fn either(a: Outlook, b: Outlook) -> Outlook {
  Outlook { if_unread: a.if_unread or b.if_unread, if_read: a.if_read or b.if_read }
}

fn is_read_by(kind: Kind, variable: Variable) -> Bool {
  claim result == reads(kind, variable)

  if kind.target()?.index is some(index) and is_in(index, variable) { return true }
  match kind {
    :assign(_, value) | :branch(value, _) => is_in(value, variable)
    :exit(:act(_, arguments), _) => arguments.any(argument => is_in(argument, variable))
    :otherwise(_) | :end_branch | :exit(:nothing | :sense(_, _), _) => false
  }
}

fn is_in(expression: Expression, variable: Variable) -> Bool {
  claim result == mentions(expression, variable)

  match expression {
    :number(_) => false
    :load(place) =>
      place.variable == variable or (place.index is some(index) and is_in(index, variable))
    :binary(_, left, right) => is_in(left, variable) or is_in(right, variable)
  }
}
