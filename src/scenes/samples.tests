// The programs that the scenes on several subjects share.

// A program's first three lines, with the costs of those in examples/, as `compile` prints them.
// `saving` is the cost of a save, and also of a restore.
pub fn cost_table(budget: Int = 100, saving: Int = 3, has_gauge: Bool = false) -> Text {
  """
    budget {budget}
    cost load 1, store 2, add 1, multiply 4, divide 12, compare 1, logic 1, branch 1
    cost wake 10, save {saving}, restore {saving}, commit 5{if has_gauge { ", gauge 2" } else { "" }}

    """
}

// Here the gauge's cost has a fourth line to itself.
pub const gauged_costs = cost_table() + "cost gauge 2\n"

pub const weighing = `
  stored total stored loads[9] stored unused[2] sensor scale cost 5
  while true { var litres = read(scale); total += litres; loads[litres] += 1 }
  `

pub const meter = cost_table() + `
  sensor flow cost 20 unrepeatable
  stored litres
  while true {
    var pulses = read(flow)
    litres += pulses
  }
  `

pub const gauged_meter = gauged_costs + `
  sensor flow cost 20 unrepeatable
  stored litres
  while true {
    together {
      var pulses = read(flow)
      litres += pulses
    }
  }
  `

// Line 2 runs last, and line 3 has its devices in the opposite order to their warnings.
pub const two_meters = `
  stored x sensor milk cost 1 unrepeatable sensor water cost 1 unrepeatable action pay() cost 1
  fn rinse() { x = read(water) }
  x = read(water); x = read(milk); x = read(milk); pay()
  rinse() rinse()
  `

pub const warm = gauged_costs + `
  sensor probe cost 10
  action alarm(degrees) cost 20
  stored rounds
  stored checks
  stored spells
  stored done
  fn warn() {
    alarm(1)
    spells += 1
  }
  rounds += 1
  together {
    checks += 1
    var t = read(probe)
    if t > 40 { warn() }
  }
  done = 1
  `
