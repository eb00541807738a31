// The command's input and options, tried on the real main on a simulated machine. What it makes of
// the books is tested in the folder tests/, by subject.
import server/scenarios { CommandResult, run_command }
import ./tests/example { wholesaler, wholesaler_report }

// Runs the scene on a machine that has the command, and the wholesaler's books as books.json.
pub fn with_command(scene: fn()) {
  scenarios.run(main, autostart: false, files: [("books.json", wholesaler().text)], scene)
}

pub fn stopped_with(message: Str, exit_code: u8 = 1) -> CommandResult {
  CommandResult { exit_code, stderr: "reclaim: {message}\n" }
}

test "books are read from a file or from standard input" with scenarios {
  printed = CommandResult { stdout: wholesaler_report() }
  with_command(() => {
    expect run_command("books.json") == printed
    expect run_command("-", input: wholesaler().text) == printed
    expect run_command("x") == stopped_with(`"x": no such file or folder`, exit_code: 2)
  })
}

test "--json prints the returns for another program" with scenarios {
  totals = `"true_share":70.00,"provisional":227800.40,"correction":-725.05`
  with_command(() => {
    expect run_command("books.json --json").stdout.contains(totals)
  })
}

test "--year prints one return" with scenarios {
  with_command(() => {
    expect run_command("books.json --year 2027").stdout == """
      2027: still open
      Claimed 702.00 during the year, on an estimate of 78%.
      year  purchase  reason       from   to  amount   total
      2027  software  provisional    0%  78%  702.00  702.00

      """
    expect run_command("books.json --year 2025 --json").stdout.starts_with(`{"year":2025,`)
    expect run_command("books.json --year 2030") == stopped_with("the books have no year 2030")
  })
}

test "--purchase prints one history" with scenarios {
  with_command(() => {
    expect run_command("books.json --purchase forklift").stdout == """
      forklift: reclaimed 4,740.00 of 6,000.00
      year  purchase  reason              from    to    amount     total
      2024  forklift  provisional           0%   80%  4,800.00  4,800.00
      2024  forklift  settlement           80%   70%   -600.00  4,200.00
      2025  forklift  yearly use           70%   55%   -180.00  4,020.00
      2026  forklift  yearly use           70%   78%      0.00  4,020.00
      2026  forklift  sale, 2 years left   70%  100%    720.00  4,740.00

      """
    expect run_command("books.json --purchase audit --json").stdout
      .starts_with(`[{"purchase":"audit","year":2024,`)
    expect run_command("books.json --purchase boat")
      == stopped_with(`the books have no purchase "boat"`)
    expect run_command("books.json --purchase audit --year 2024").exit_code == 2
  })
}

test "a repeated option takes its last value" with scenarios {
  with_command(() => {
    expect run_command("books.json --year 2025 --year 2026")
      == run_command("books.json --year 2026")
    expect run_command("books.json --purchase audit --purchase stock")
      == run_command("books.json --purchase stock")
  })
}
