// These tests run the real main on a simulated machine.
import server/scenarios { CommandResult, run_command, start_command }

const example: Str = embed "../../examples/probes.json"
const quarterly: Str = embed "../../examples/quarterly.json"

fn with_tool(scene: fn()) {
  scenarios.run(main, autostart: false, files: [("probes.json", example)], scene)
}

test "the example gives the amounts that were worked out by hand" with scenarios {
  with_tool(() => {
    statement = json.decode<Statement>(run_command("probes.json --json").stdout)
    expect statement.years.map(year => year.overpaid()) == [-5000, 17000, 20000]
    expect statement.credit == 32000
    expect statement.schedule.payments.map(payment => payment.cash) == [60000, 60000, 88000]
  })
}

// Each mistake is made by replacing `right` with `wrong` in one of the examples.
table Mistake    | records: Str | right: Str               | wrong: Str                         | message: Str {
  high_floor     | example      | `"floor": 3`             | `"floor": 6`                       | "the floor is above the rate"
  high_know_how  | example      | `"percent": 2,`          | `"percent": 6,`                    | "can't be above the patent's"
  high_rate      | example      | `"percent": 5`           | `"percent": 101`                   | "must be 0 to 100"
  same_product   | example      | `"sensor": {`            | `"probe": {`                       | "appears twice"
  same_minimum   | example      | `_year": 2026`           | `_year": 2024`                     | "two minimums begin in the same year"
  misspelled     | example      | "reach_back"             | "reachback"                        | "Did you mean reach_back?"
  forward_reach  | example      | `"months": 12`           | `"months": -1`                     | "must be at least 0"
  short_term     | example      | "2039-11"                | "2009-11"                          | "expires before it's filed"
  no_such_day    | example      | "2025-01-15"             | "2025-02-30"                       | "must be a date"
  small_letters  | example      | "MX"                     | "mx"                               | "must be two capital letters"
  negative_sale  | example      | "800000"                 | "-1"                               | "must be at least 0"
  part_of_a_cent | example      | "800000"                 | "1.001"                            | "at most 2 digits after the point"
  made_later     | example      | "800000"                 | `1, "made_on": "2026-01-01"`       | "sold before they're made"
  same_sale      | example      | "24-2"                   | "24-1"                             | "sale 24-1 is entered twice"
  expired        | example      | "2032-03-01"             | "2025-01-14"                       | "patent US-1 lapses on 2025-01-15, after it has expired"
  mid_quarter    | quarterly    | `through": "2026-06-30"` | `through": "2026-05-31"`           | "isn't the last day"
  no_such_end    | quarterly    | `through": "2026-06-30"` | `through": "2026-06-31"`           | "must be a date"
  yearly         | quarterly    | "quarterly"              | "yearly"                           | "isn't the last day"
  monthly        | quarterly    | "quarterly"              | "monthly"                          | "half_yearly"
  whole_year     | quarterly    | `through": "2026-06-30"` | `through": 2026, "paid_so_far": 1` | "no year part-paid"
  billed_early   | quarterly    | `"2026-09-30"`           | `"2026-07-01", "billed": 1`        | "sale 26-Q3 has a billed royalty"
}

test "a mistake in the records is named, and nothing is printed" with scenarios {
  mistake = each(Mistake.all)
  with_tool(() => {
    run = run_command("", input: mistake.records.replace(mistake.right, mistake.wrong))
    expect run.exit_code == 1 and run.stdout == ""
    expect run.stderr.contains(mistake.message)
  })
}

test "a missing file ends the command with 2" with scenarios {
  with_tool(() => {
    expect run_command("x")
      == CommandResult { exit_code: 2, stderr: "royalties: \"x\": no such file or folder\n" }
  })
}

test "an unknown option ends the command with 2" with scenarios {
  with_tool(() => {
    run = run_command("probes.json --sale")
    expect run.exit_code == 2 and run.stdout == ""
  })
}

test "a total that's too large ends the command with 1" with scenarios {
  records =
    example.replace(`"paid_through"`, `"earlier_credit": 92233720368547758.07, "paid_through"`)
  with_tool(() => {
    expect run_command("", input: records) == CommandResult {
      exit_code: 1,
      stderr: "royalties: the amounts add up to more than 92233720368547758.07\n",
    }
  })
}

test "the JSON output holds the library's whole statement" with scenarios {
  with_tool(() => {
    expect json.decode_strict<Statement>(run_command("probes.json --json").stdout)
      == recalculate(Records.from_json(example))
  })
}

test "a reader that goes away ends the command with 141" with scenarios {
  with_tool(() => {
    process = start_command("probes.json")
    process.close_output()
    expect process.wait_for_exit(1m) == 141
  })
}

const example_report: Str = embed "../../examples/probes.txt"

test "the report lists each sale only when it's asked to" with scenarios {
  (_, some(summary)) = example_report.cut_text("\n\n") else panic("the sales come first")
  with_tool(() => {
    expect run_command("probes.json --sales") == CommandResult { stdout: example_report }
    expect run_command("probes.json") == CommandResult { stdout: summary }
  })
}

// The sale bears 50 at the patent rate. It comes on the day before its patent is lost.
const sale_before_a_loss = """
  \{"license": \{TERMS "products": \{"probe":
     \{"patent": \{"percent": 5, "floor": 3}, "know_how": \{"percent": 2, "floor": 1}}}},
   "patents": [\{"id": "US-1", "country": "US", "products": ["probe"], "filed_on": "2010-01-01",
     "expires_on": "2029-12-31", "history": [\{"on": "2012-01-01", "status": "granted"}]}],
   "changes": [\{"patent": "US-1", "on": "2021-06-02", "status": LOSS}],
   "sales": [\{"id": "1", "product": "probe", "made_in": "US", "sold_in": "US",
     "sold_on": "2021-06-01", "net_sales": 1000}],
   "paid_through": 2021}
  """

test "a term that's left out of the file doesn't let a loss reach back" with scenarios {
  loss = each(`"lapsed"`, `"revoked"`, `{"narrowed_to_exclude": ["probe"]}`)
  terms = each("", `"patent_terms": {},`, `"patent_terms": {"reach_back": {}},`)
  with_tool(() => {
    run = run_command(
      "--json",
      input: sale_before_a_loss.replace("TERMS", terms).replace("LOSS", loss),
    )
    statement = json.decode<Statement>(run.stdout)
    expect statement.lines[0].earned() == 50 and statement.overpaid == 0
  })
}

// The named members of a JSON object, as they were written.
fn members(object: json.Node, names: Str) -> Text {
  names.words().map(name => object.at(name).json()).join(" ")
}

test "the JSON output has the part-paid year and each period's figures" with scenarios {
  with_tool(() => {
    output = run_command("--json", input: quarterly).stdout
    expect json.decode_strict<Statement>(output) == recalculate(Records.from_json(quarterly))
    statement = json.parse(output)
    expect members(statement.root(), "paid_through payments") == `"2026-06-30" "quarterly"`
    expect members(statement.at("part_paid_year"), "year paid_so_far owed_so_far overpaid")
      == "2026 100000.00 40000.00 60000.00"
    rows = statement.at("schedule").at("payments")
    names = "ends_on due credit_used cash paid_so_far excess credit_left"
    expect members(rows.item(1), names) == `"2026-12-31" 0.00 0.00 0.00 100000.00 10000.00 10000.00`
    expect members(rows.item(5), names)
      == `"2027-12-31" 30000.00 10000.00 20000.00 120000.00 0.00 0.00`
    expect members(rows.item(5).at("bill"), "year earned minimum") == "2027 30000.00 90000.00"
  })
}

test "a year in paid_through is still a number in the JSON output" with scenarios {
  with_tool(() => {
    expect json.parse(run_command("probes.json --json").stdout).at("paid_through").int() == 2026
  })
}

test "a statement from before there were periods is read as a yearly one" {
  statement = json.decode_strict<Statement>("""
    \{"paid_through": 2026, "lines": [], "markets": [], "years": [], "overpaid": 0.00,
     "earlier_credit": 5.00, "credit": 5.00, "arrears": 0.00, "schedule": \{"payments": [
       \{"bill": \{"year": 2027, "earned": 50.00, "minimum": 60.00},
        "credit_used": 0.00, "cash": 60.00, "credit_left": 5.00}], "unused": 5.00}}
    """)
  bill = statement.schedule.payments[0].bill
  expect statement.payments == :yearly and statement.part_paid_year is none
  expect "{bill.ends_on()}" == "2027-12-31" and bill.due() == 60 and bill.paid_so_far() == 60
}

fn with_know_how_share(share: Str) -> Text {
  example.replace(`"minimums"`, "\"know_how_deductible_percent\": {share}, \"minimums\"")
}

// Sale 25-2 falls to the know-how rate, with 20,000 paid to others and 8,000 above its floor.
test "the know-how share is read from the file" with scenarios {
  (share, deduction) = each(("0", "0.00"), ("12.5", "2500.00"), ("100", "8000.00"))
  with_tool(() => {
    statement =
      json.decode<Statement>(run_command("--json", input: with_know_how_share(share)).stdout)
    expect "{statement.lines[3].after.charge.deduction}" == deduction
  })
}

test "a know-how share below 0 or above 100 is refused" with scenarios {
  share = each("-1", "100.01")
  with_tool(() => {
    run = run_command("", input: with_know_how_share(share))
    expect run.exit_code == 1 and run.stdout == ""
    expect run.stderr.contains("know_how_deductible_percent")
    expect run.stderr.contains("must be 0 to 100")
  })
}
