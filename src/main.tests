// These tests run the real main on a simulated machine.
import tasks
import server/scenarios { CommandResult, run_command }

const example: [u8] = embed "../examples/wholesaler.json"
const example_report: [u8] = embed "../examples/wholesaler.txt"

fn example_text() -> Text { example.utf8() else panic("the example is text") }

fn with_tool(scene: fn()) {
  scenarios.run(main, autostart: false, files: [("books.json", example_text())], scene)
}

fn refusal(message: Str, exit_code: u8 = 1) -> CommandResult {
  CommandResult { exit_code, stderr: "reclaim: {message}\n" }
}

test "books are read from a file or from standard input" with scenarios {
  printed = CommandResult { stdout: example_report.utf8_lossy() }
  with_tool(() => {
    expect run_command("books.json") == printed
    expect run_command("-", input: example_text()) == printed
    expect run_command("x") == refusal(`"x": no such file or folder`, exit_code: 2)
  })
}

test "--json prints the returns for another program" with scenarios {
  totals = `"true_share":70.00,"provisional":227800.40,"correction":-725.05`
  with_tool(() => {
    expect run_command("books.json --json").stdout.contains(totals)
  })
}

test "a year may end in an extra claim, or in nothing" {
  heading = each(("60", "2024: claim 725.05 more\n"), ("70", "2024: nothing to repay or claim\n"))
  input = example_text().replace(`"estimate": 80`, `"estimate": ` + heading.0)
  expect answer(input, false).starts_with(heading.1)
}

test "--year prints one return" with scenarios {
  with_tool(() => {
    expect run_command("books.json --year 2027").stdout == """
      2027: still open
      Claimed 702.00 during the year, on an estimate of 78%.
      year  purchase  reason       from   to  amount   total
      2027  software  provisional    0%  78%  702.00  702.00

      """
    expect run_command("books.json --year 2025 --json").stdout.starts_with(`{"year":2025,`)
    expect run_command("books.json --year 2030") == refusal("the books have no year 2030")
  })
}

test "--purchase prints one history" with scenarios {
  with_tool(() => {
    expect run_command("books.json --purchase forklift").stdout == """
      forklift: reclaimed 4,740.00 of 6,000.00
      year  purchase  reason              from    to    amount     total
      2024  forklift  provisional           0%   80%  4,800.00  4,800.00
      2024  forklift  settlement           80%   70%   -600.00  4,200.00
      2025  forklift  yearly use           70%   55%   -180.00  4,020.00
      2026  forklift  yearly use           70%   78%      0.00  4,020.00
      2026  forklift  sale, 2 years left   70%  100%    720.00  4,740.00

      """
    expect run_command("books.json --purchase audit --json").stdout
      .starts_with(`[{"purchase":"audit","year":2024,`)
    expect run_command("books.json --purchase boat") == refusal(`the books have no purchase "boat"`)
    expect run_command("books.json --purchase audit --year 2024").exit_code == 2
  })
}

// Each of these is one slip in the example.
table Slip       | right: Str        | wrong: Str | message: Str {
  misspelled     | `"sold"`          | `"sould"`  | `"purchases[2]": line 17: sould isn't allowed here. Did you mean sold?`
  negative       | "1250.50"         | "-1"       | `"purchases[1].tax": must be at least 0`
  part_of_a_cent | "1250.50"         | "1.505"    | `"purchases[1].tax": must have at most 2 digits after the point`
  over_all       | ": 90"            | ": 101"    | `"purchases[3].use.measured": must be 0 to 100`
  no_period      | ": 5,"            | ": 0,"     | `"rules.periods.*, line 5": must be 1 to 9999`
  blank_id       | "audit"           | " "        | `"purchases[1].id": can't be blank`
  repeated_id    | "audit"           | "stock"    | `purchase "stock": another purchase has the same id`
  no_estimate    | `"estimate": 80,` | ""         | "year 2024 needs an estimate, since it's the first"
}

test "wrong books are refused with the reason, and nothing is printed" with scenarios {
  with_tool(() => {
    for slip in Slip.all {
      input = example_text().replace(slip.right, slip.wrong)
      expect run_command("-", input: input) == refusal(slip.message)
    }
  })
}

test "damaged books never crash or hang the program" (position: u16, new_byte: u8?) {
  var input = copy example
  index = Int(position) % input.size
  if new_byte is some(byte) { input[index] = byte } else { input.truncate(index) }
  _ = tasks.isolated(limits: tasks.Limits { cpu: :total(1s), memory: 1 << 28 }, () => {
    _ = answer(input, false) catch _ { "" }
  })
}
