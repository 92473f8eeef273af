// What the command should say about a flag, spelled out apart from the code that says it.

pub fn action_warning(line: Int, name: Str, is_in_block: Bool = false) -> Text {
  danger = "isn't declared repeatable, and a power cut just after it would repeat it"
  warning(line, "`{name}` {danger}", is_in_block)
}

pub fn sensor_warning(line: Int, name: Str, is_in_block: Bool = false) -> Text {
  danger = "is unrepeatable, and a power cut just after reading it would lose the reading"
  warning(line, "`{name}` {danger}", is_in_block)
}

fn warning(line: Int, danger: Str, is_in_block: Bool) -> Text {
  ending = if is_in_block { ", but the charge can't run out there" } else { "" }
  "in:{line}: warning: {danger}{ending}\n"
}

pub fn loss(name: Str, line: Int, readings: Str) -> Text {
  "`{name}` on line {line} is unrepeatable, so a real controller would have lost {readings}.\n"
}

pub fn ran_out(times: Str, name: Str, line: Int) -> Text {
  "The charge ran out {times} during `{name}` on line {line}, which isn't safe to repeat.\n"
}
