// What the budget accepts and refuses, and when the steps of a smaller one are used.
import server/scenarios { CommandResult }
import /src/main { run_source, run_with_costs }
import ./samples { cost_table }

test "--budget replaces the program's own" with scenarios {
  listing = run_with_costs("var a = 1\nvar b = 2", "compile in --budget 18").stdout
  expect listing.contains("budget 18\n") and listing.contains("step 2 \{")
}

test "a program that can't be compiled is refused" with scenarios {
  (source, budget, message) = each(
    ("\n  x = 1", 99, "in:2:3: error: `x` isn't declared"),
    (
      "\nvar x = 1",
      16,
      "in:2: error: a step with just this statement needs 17, but the budget is 16",
    ),
    ("", 14, "in: error: waking up and committing needs 15, but the budget is 14"),
  )
  expect run_with_costs(source, "compile in --budget {budget}")
    == CommandResult { exit_code: 1, stderr: "{message}\n" }
}

const rollover = cost_table(saving: 6, has_gauge: true) + `
  stored litres stored cents stored all_litres stored all_cents
  together {
    all_litres = litres
    all_cents = cents
    litres = 0
    cents = 0
  }
  `

test "a larger capacitor doesn't get a block refused" with scenarios {
  budget = each(32..=43)
  expect run_source(rollover, "compile in --budget {budget}") == CommandResult {
    stdout: """
      {cost_table(budget, saving: 6, has_gauge: true)}stored litres = 0
      stored cents = 0
      stored all_litres = 0
      stored all_cents = 0

      step 1 \{  // needs at most 23
        wait 20  // line 5
        all_litres = litres  // line 6
        all_cents = cents  // line 7
        next 2
      }

      step 2 \{  // needs at most 19
        litres = 0  // line 8
        cents = 0  // line 9
        halt
      }

      """,
  }

  expect run_source(rollover, "compile in --budget 31") == CommandResult {
    exit_code: 1,
    stderr: "in:5: error: this block needs 51, but the budget is 31\n",
  }
}

test "what follows such a block still has the whole charge" with scenarios {
  source = "{rollover}\ncents = 1 / 1 / 1"
  listing = run_source(source, "compile in --budget 41").stdout
  expect listing.contains("wait 20  // line 5\n")
  expect listing.contains("step 3 \{  // needs at most 41\n")
  expect run_source(source, "compile in --budget 40").stderr
    == "in:11: error: a step with just this statement needs 41, but the budget is 40\n"
}

test "so does a second block" with scenarios {
  costs = cost_table(budget: 43, saving: 6, has_gauge: true)
  source = costs + `
    stored a stored b stored old_a stored old_b
    together {
      old_a = a
      old_b = b
      a = 0
      b = 0
    }
    together { a = 8 / 4 / 2 }
    `
  stdout = costs + `
    stored a = 0
    stored b = 0
    stored old_a = 0
    stored old_b = 0

    step 1 {  // needs at most 23
      wait 20  // line 5
      old_a = a  // line 6
      old_b = b  // line 7
      next 2
    }

    step 2 {  // needs at most 19
      a = 0  // line 8
      b = 0  // line 9
      next 3
    }

    step 3 {  // needs at most 43
      wait 31  // line 11
      a = 8 / 4 / 2  // line 11
      halt
    }

    `
  expect run_source(source, "compile in") == CommandResult { stdout }
}

test "a statement that's too costly gets the whole program a smaller budget's steps"
    with scenarios {
  costs = cost_table(budget: 23)
  stdout = costs + `
    stored x = 0
    stored y = 0

    step 1 {  // needs at most 21
      y = 2 * 3  // line 6
      next 2
    }

    step 2 {  // needs at most 21
      x = 0  // line 7
      x = x + 1  // line 8
      halt
    }

    `
  expect run_source("{costs}stored x\nstored y\ny = 2 * 3\nx = 0\nx += 1\n", "compile in")
    == CommandResult { stdout }
}
