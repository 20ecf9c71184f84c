// These tests run the real main on a simulated machine.
import server/scenarios { CommandResult, run_command, start_command }

const example: Str = embed "../../examples/book.json"
const example_statement: Str = embed "../../examples/statement.txt"
const readme: Str = embed "../../README.md"

fn with_tool(scene: fn()) {
  scenarios.run(main, autostart: false, files: [("book.json", example)], scene)
}

test "the example's statement, from a file or standard input" with scenarios {
  with_tool(() => {
    expect run_command("book.json") == CommandResult { stdout: example_statement }
    expect run_command("", input: example) == CommandResult { stdout: example_statement }
  })
}

// Returns the text of README.md from the first `start` to the next `end`.
fn readme_between(start: Str, end: Str) -> Text {
  rest = readme.cut_text(start).1 else panic("README.md has no {start}")
  rest.cut_text(end).0
}

test "README.md's first book gets the statement that it shows, and is settled once that's posted"
    with scenarios {
  with_tool(() => {
    book = readme_between("<<'END'\n", "END\n")
    expect run_command("", input: book)
      == CommandResult { stdout: readme_between("```text\n", "```") }

    posted = book.replace("2000.00", `2000.00, "adjustments": [80.00]`)
    expect run_command("", input: posted).stdout.ends_with("0.00  settled\n")
  })
}

test "a supplier that's owed nothing is shown as settled" with scenarios {
  with_tool(() => {
    // This cutoff is before the cheddar index was revised.
    output = run_command("", input: example.replace("2026-06-30", "2026-04-30")).stdout
    expect output.lines().has("Valley Dairy     0.00  settled")
  })
}

test "a name can't send control characters to the terminal" with scenarios {
  with_tool(() => {
    output = run_command("", input: example.replace("Valley", `\u001b[2J`)).stdout
    expect output.contains("[2J Dairy") and not output.contains("\u{1b}")
  })
}

test "the example's notes as JSON" with scenarios {
  with_tool(() => {
    output = run_command("--json book.json").stdout
    expect output.contains(`{"supplier":"Valley Dairy","kind":"debit","amount":245.19}`)
    expect output.contains(`{"supplier":"Prairie Mills","kind":"credit","amount":560.72}`)
    expect run_command("--json", input: example) == CommandResult { stdout: output }
  })
}

test "a reset and a correction as JSON" with scenarios {
  with_tool(() => {
    output = run_command("--json book.json").stdout
    expect output.contains(
      `{"date":"2026-03-01","averaged":{"first":"2026-02-01","last":"2026-02-28"},`
        + `"formula_price":37.6320,"price":37.6320,"outcome":"followed"}`
    )
    expect output.contains(
      `{"delivery":"P-8","date":"2026-03-03","quantity":75.000,"price":37.6320,"charged":3000.00,`
        + `"adjusted_before":-100.00,"adjustment":-77.60,"corrected":2822.40}`
    )
  })
}

// Runs the example with one mistake in it.
fn expect_refusal(right: Str, wrong: Str, message: Str) {
  expect run_command("", input: example.replace(right, wrong))
    == CommandResult { exit_code: 1, stderr: "reprice: {message}\n" }
}

test "a malformed book is refused, with the place of its mistake" with scenarios {
  with_tool(() => {
    expect_refusal(
      "max_rise",
      "max_raise",
      `"contracts[0].formula.steps": line 29: max_raise isn't allowed here. Did you mean max_rise?`,
    )
    expect_refusal("1.78", "0", `"indexes.cheddar[0].levels.2025-11-01, line 4": must be above 0`)
    expect_refusal(
      "2025-11-01",
      "2025-12-01",
      `"indexes.cheddar[0].levels.2025-12-01, line 4": appears twice`,
    )
    expect_refusal(
      "2876.25",
      "2876.255",
      `"contracts[0].deliveries[1].charged": must have at most 2 digits after the point`,
    )
    expect_refusal(`"cutoff": "2026-06-30",`, "", `"contracts[0].cutoff": is needed`)
  })
}

test "a book that can't be priced is refused, with the reason" with scenarios {
  with_tool(() => {
    expect_refusal("V-102", "V-101", "contract cheese-2026: delivery V-101 is listed twice")
    expect_refusal(
      "2025-11-01",
      "2025-10-01",
      "contract cheese-2026: the price on 2026-01-01 needs an index figure for 2025-11-01 to "
        + "2025-11-30, and none was published by the cutoff",
    )
    expect_refusal(
      "2026-04-20",
      "2026-07-01",
      "contract oil-2026: to be linked, soy-oil and vegetable-oil each need a figure for "
        + "2026-01-01, published by the cutoff",
    )
  })
}

test "a max_gap is a whole number, 0 or more, and a longer gap is named" with scenarios {
  with_tool(() => {
    index = `"index": "cheddar",`
    expect run_command("", input: example.replace(index, index + `"max_gap": 30,`))
      == CommandResult { stdout: example_statement }
    expect_refusal(index, index + `"max_gap": -1,`, `"contracts[0].max_gap": can't be negative`)
    expect_refusal(
      index,
      index + `"max_gap": 4.5,`,
      `"contracts[0].max_gap": must be a whole number`,
    )
    expect_refusal(
      `"overlap"`,
      `"max_gap": 29, "overlap"`,
      "contract oil-2026: the price on 2026-02-01 averages a longer gap in vegetable-oil than its "
        + "max_gap allows: no figure for 2026-01-02 to 2026-01-31 was published by the cutoff",
    )
  })
}

// Only the first of the example's two contracts gets it.
fn with_close_after(days: Str) -> Text {
  index = `"index": "cheddar",`
  example.replace(index, index + `"close_after": ` + days + ",")
}

test "only a contract with close_after gets a last column of closing days" with scenarios {
  with_tool(() => {
    lines = run_command("", input: with_close_after("120")).stdout.lines()
    expect lines[2..13] == [
      "Reset       Averaged                  Formula   Price  Why                Closes",
      "2026-01-01  2025-11-01 to 2025-12-31   2.5000  2.5000  opening price",
      "2026-02-01  2025-12-01 to 2026-01-31   2.5750  2.5750  follows the index  2026-06-01",
      "2026-03-01  2026-01-01 to 2026-02-28   2.8111  2.6780  rise limited       2026-06-29",
      "2026-04-01  2026-02-01 to 2026-03-31   2.7500  2.7500  follows the index  2026-06-30",
      "",
      "Delivery  Date        Quantity   Price  Charged  Adjusted  Now due  Corrected  Closes",
      "V-101     2026-01-14      1200  2.5000  3000.00      0.00     0.00    3000.00",
      "V-102     2026-02-11    1150.5  2.5750  2876.25      0.00    86.29    2962.54  2026-06-01",
      "V-103     2026-03-11      1300  2.6780  3380.00      0.00   101.40    3481.40  2026-06-29",
      "V-104     2026-04-15      1250  2.7500  3380.00      0.00    57.50    3437.50  2026-06-30",
    ]
    expect lines[13..] == example_statement.lines()[13..]
  })
}

test "a contract with close_after has the Closes column even before its first reset"
    with scenarios {
  with_tool(() => {
    input = with_close_after("0").replace(`"average_over": 2`, `"reset_every": 12`)
    lines = run_command("", input).stdout.lines()
    expect lines.filter(line => line.ends_with("  Closes")) == [lines[2], lines[5]]
  })
}

test "closing days as JSON, with none for the opening price" with scenarios {
  with_tool(() => {
    output = run_command("--json", input: with_close_after("120")).stdout
    expect output.contains(`"price":2.5750,"outcome":"followed","closes":"2026-06-01"}`)
    expect output.contains(`"corrected":2962.54,"closes":"2026-06-01"}`)
    expect output.count("closes") == 6
  })
}

test "a close_after is a whole number, 0 or more" with scenarios {
  with_tool(() => {
    output = run_command("", input: with_close_after("9223372036854775807")).stdout
    expect output.count("2026-06-30") == 6

    index = `"index": "cheddar",`
    place = `"contracts[0].close_after"`
    expect_refusal(index, index + `"close_after": -1,`, "{place}: can't be negative")
    expect_refusal(index, index + `"close_after": 1.5,`, "{place}: must be a whole number")
  })
}

// This is in only the first of the example's two contracts.
const opening = `"opening_price": 2.50,`

test "round_to adds no column or field, and leaves other contracts alone" with scenarios {
  with_tool(() => {
    input = example.replace(opening, opening + `"round_to": 0.01,`)
    lines = run_command("", input).stdout.lines()
    expect lines[2..13] == [
      "Reset       Averaged                  Formula   Price  Why",
      "2026-01-01  2025-11-01 to 2025-12-31   2.5000  2.5000  opening price",
      "2026-02-01  2025-12-01 to 2026-01-31   2.5750  2.5800  follows the index",
      "2026-03-01  2026-01-01 to 2026-02-28   2.8111  2.6800  rise limited",
      "2026-04-01  2026-02-01 to 2026-03-31   2.7500  2.7500  follows the index",
      "",
      "Delivery  Date        Quantity   Price  Charged  Adjusted  Now due  Corrected",
      "V-101     2026-01-14      1200  2.5000  3000.00      0.00     0.00    3000.00",
      "V-102     2026-02-11    1150.5  2.5800  2876.25      0.00    92.04    2968.29",
      "V-103     2026-03-11      1300  2.6800  3380.00      0.00   104.00    3484.00",
      "V-104     2026-04-15      1250  2.7500  3380.00      0.00    57.50    3437.50",
    ]
    expect lines[13..lines.size - 2] == example_statement.lines()[13..lines.size - 2]
    output = run_command("--json", input).stdout
    expect output.contains(`"formula_price":2.5750,"price":2.5800,"outcome":"followed"}`)
    expect run_command("--json", input: example.replace(opening, opening + `"round_to": 0.0001,`))
      == run_command("--json book.json")
  })
}

test "a round_to is above 0, has at most four places and divides the opening price" with scenarios {
  with_tool(() => {
    place = `"contracts[0].formula.round_to"`
    expect_refusal(opening, opening + `"round_to": 0,`, "{place}: must be above 0")
    expect_refusal(opening, opening + `"round_to": -0.01,`, "{place}: must be above 0")
    expect_refusal(
      opening,
      opening + `"round_to": 0.00001,`,
      "{place}: must have at most 4 digits after the point",
    )
    expect_refusal(
      opening,
      `"opening_price": 2.005, "round_to": 0.01,`,
      "contract cheese-2026: the opening price isn't a multiple of round_to",
    )
  })
}

test "a mark needs both of its levels" with scenarios {
  with_tool(() => {
    levels = `"levels": {"2026-01-01": 245}`
    halved = `"levels": {"2026-01-01": 122.5}, "rebased": `
    expect run_command("", input: example.replace(levels, halved + `{"from": 200, "to": 100}`))
      == CommandResult { stdout: example_statement }
    expect_refusal(
      levels,
      halved + `{"from": 200}`,
      `"indexes.soy-oil[1].rebased.to, line 13": is needed`,
    )
    expect_refusal(
      levels,
      halved + `{"from": 0, "to": 100}`,
      `"indexes.soy-oil[1].rebased.from, line 13": must be above 0`,
    )
  })
}

// Runs a book whose second index has `edition` as its second. That and `index` are JSON.
fn expect_bad_edition(edition: Str, message: Str, index: Str = `"soy oil"`) {
  good = `{"published": "2026-02-10", "levels": {"2026-01-31": 100}}`
  indexes = "\"cheddar\": [{good}, {good}], {index}: [{good}, {edition}, {good}]"
  expect run_command("", input: `{"indexes": {` + indexes + `}, "contracts": []}`)
    == CommandResult { exit_code: 1, stderr: "reprice: {message}\n" }
}

fn edition_with(date: Str, level: Str) -> Text {
  `{"published": "2026-03-10", "levels": {"2026-01-31": 1, "` + date + `": ` + level + "}}"
}

test "a bad level's message names its index and its date" with scenarios {
  with_tool(() => {
    for (level, reason) in [
      ("103.29999999999998", "must have at most 6 digits after the point"),
      ("0", "must be above 0"),
      ("null", "is null"),
      (`"n/a"`, "must be a number"),
    ] {
      expect_bad_edition(
        edition_with("2026-02-28", level),
        `"indexes.soy oil[1].levels.2026-02-28": ` + reason,
      )
    }
  })
}

test "a bad date or mark in an edition names its index, and a level's date as it's written"
    with scenarios {
  with_tool(() => {
    a_date = "must be a date, such as 2026-01-02"
    for date in ["2026-02-30", "28/02/2026"] {
      expect_bad_edition(
        edition_with(date, "100"),
        "\"indexes.soy oil[1].levels.{date}\": its name {a_date}",
      )
    }

    expect_bad_edition(
      `{"published": "2026-02-30", "levels": {}}`,
      `"indexes.soy oil[1].published": ` + a_date,
    )
    expect_bad_edition(
      `{"published": "2026-03-10", "levels": {}, "rebased": {"from": 100, "to": 0}}`,
      `"indexes.soy oil[1].rebased.to": must be above 0`,
    )
  })
}

// Parts of an index's name, as JSON may spell them and as a message has to show them.
table NamePart | spelled: Str                             | shown: Str {
  words        | "Producer Price Index: Natural Cheese, " | "Producer Price Index: Natural Cheese, "
  path         | "*[0].levels.*"                          | "*[0].levels.*"
  braces       | `{,}`                                    | `{,}`
  quote        | `\"`                                     | `"`
  backslash    | `\\`                                     | `\`
  slash        | `\/`                                     | "/"
  accent       | "è"                                      | "è"
  escape       | `\u00e8`                                 | "è"
  line_break   | `\n`                                     | `\x0a`
}

test "an index is named in full and on one line, however it's spelled" (parts: List<NamePart>)
    with scenarios {
  with_tool(() => {
    name = parts.map(each => each.shown).join("")
    expect_bad_edition(
      edition_with("2026-02-28", "0"),
      "\"indexes.{name}[1].levels.2026-02-28\": must be above 0",
      index: `"` + parts.map(each => each.spelled).join("") + `"`,
    )
  })
}

test "a wrong value for any field names an index just if it's in one, even if it isn't JSON"
    with scenarios {
  with_tool(() => {
    start = each("", "\u{feff}")
    wrong = each("[true]", "NaN", "#N/A")
    names = ["cheddar", "soy-oil", "vegetable-oil"]
    for at in 0..example.size {
      // Every field that holds a number or a text is tried.
      if example[at] != ':' or example[at + 2] is '{' | '[' { continue }
      (before, rest) = (example[..at + 1], example[at + 1..])
      end = rest.find_in(ascii_set(",}\n")) else panic("the example is whole")
      outcome = run_command("", input: "{start}{before}{wrong}{rest[end..]}")
      expect outcome.exit_code == 1 and outcome.stderr.lines().size == 1

      passed = if before.contains("contracts") {
        0
      } else {
        names.count(name => before.contains(name))
      }

      expect names.filter(name => outcome.stderr.contains(name)) == names[..passed].last_items(1)
    }
  })
}

test "a book that's cut short, or has a stray comma or backslash, blames no value" with scenarios {
  with_tool(() => {
    expect run_command("", input: example.cut_text("1.78").0).stderr
      == "reprice: must be JSON, but ends too soon\n"
    expect_refusal("245}}", "245}},", "must be JSON, but has a syntax error at line 14, column 5")
    expect_refusal(
      "2025-12-01",
      `2025\12`,
      "must be JSON, but has a syntax error at line 4, column 72",
    )
  })
}

test "a missing file ends the tool with 2, and --help shows its usage" with scenarios {
  with_tool(() => {
    expect run_command("x")
      == CommandResult { exit_code: 2, stderr: "reprice: \"x\": no such file or folder\n" }
    expect run_command("--help").stdout.contains("usage")
  })
}

test "a mistyped digit never crashes the library" (position: u16, digit: u8) {
  var input = copy example.bytes
  digits = List.filled_by(input.size, at => at).filter(at => input[at].is_digit())
  input[digits[Int(position) % digits.size]] = '0' + digit % 10
  _ = reprice(json.decode_strict<Book>(input)) catch _ { return }
}

test "a reader that goes away ends the tool with 141" with scenarios {
  with_tool(() => {
    process = start_command("book.json")
    process.close_output()
    expect process.wait_for_exit(1m) == 141
  })
}
