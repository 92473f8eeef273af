import ./cutter
import ./helpers { with_costs }
import ./parser

fn listed(source: Str) -> Text {
  program = parser.parse(with_costs(source))
  render(program.board, cutter.cut(program))
}

test "a listing has the declarations and then the steps" {
  source = `
    sensor probe cost 20 action chill(on, fan) cost 30 repeatable stored log[4]
    var t = read(probe)
    if t > 4 { chill(true, t) } else { log[t] = -1 }
    `
  expect listed(source) == `
    budget 1000
    cost load 1, store 2, add 1, multiply 4, divide 8, compare 1, logic 1, branch 1
    cost wake 10, save 3, restore 4, commit 5
    sensor probe cost 20
    action chill(on, fan) cost 30 repeatable
    stored log[4]
    var t = 0

    step 1 {  // needs at most 37
      t = read(probe)  // line 2
      next 2
    }

    step 2 {  // needs at most 49
      if t > 4 {  // line 3
        chill(1, t)  // line 3
        halt
      } else {
        log[t] = -1  // line 3
      }
      halt
    }

    `
}

test "an unrepeatable sensor keeps the word" {
  expect listed("sensor flow cost 20 unrepeatable sensor probe cost 5")
    .contains("\nsensor flow cost 20 unrepeatable\nsensor probe cost 5\n")
}

test "the cost of gauge comes last, if it's given" {
  cost = each(0, 2)
  program = parser.parse("cost gauge {cost} {with_costs("stored gauge")}")
  expect render(program.board, []).ends_with(", commit 5, gauge {cost}\nstored gauge = 0\n")
}

test "an expression has just the parentheses that it needs" {
  expression = each("1 - 2 - 3", "1 - (2 - 3)", "(1 + 2) * 3 < 4", "(1 || 2) && 3 == -4")
  expect listed("var x = ({expression})").contains("  x = {expression}  //")
}

test "variables that share a name are told apart" {
  text = listed(`if 1 { var n = 1; var m = 1 } var m = 2 stored n`)
  expect text.contains("var n.2 = 0\nvar m = 0\nvar m.2 = 0\nstored n = 0\n")
}

test "a step restores what it may have saved" {
  expect listed("stored n stored log[4]\nlog[n] += 1\nn += 1").ends_with(`
    step 1 {  // needs at most 39
      restore log, n
      save log[n]
      log[n] = log[n] + 1  // line 2
      save n
      n = n + 1  // line 3
      halt
    }

    `)
}
