// Lays out a statement for people to read.
pub module

import time { Date }
import unicode { Align }
import ./billing { PartPaidYear }
import ./credit { Schedule }
import ./money { Amount }
import ./royalties { Statement }

pub fn summary(statement: Statement) -> Text {
  var sections: List<Text> = [by_market(statement), by_year(statement), balance(statement)]
  if statement.part_paid_year is some(year) {
    sections.push(part_paid(year, statement.paid_through.last_day()))
  }

  if statement.payments is not :yearly {
    sections += [schedule_by_period(statement.schedule), unused_credit(statement.schedule)]
  } else if statement.credit > 0 {
    sections += [schedule_by_year(statement.schedule), unused_credit(statement.schedule)]
  }

  sections.join("\n")
}

// Lists every sale, with a patent that covers it now. One that's still to be paid for has no
// billed royalty.
pub fn sales(statement: Statement) -> Text {
  last_paid = statement.paid_through.last_day()
  rows: List<List<Text>> = statement.lines.map(line => [
    line.sale.id,
    "{line.sale.sold_on}",
    line.after.covered_by else "(know-how)",
    shown(line.sale.net_sales),
    shown(line.after.charge.gross),
    shown(line.after.charge.deduction),
    shown(line.earned()),
    if line.sale.sold_on <= last_paid { shown(line.billed()) } else { "" },
  ])
  section(
    "Sales",
    ["Sale", "Sold on", "Covered by"],
    ["Net sales", "Gross", "Deduction", "Earned", "Billed"],
    rows,
  )
}

fn by_market(statement: Statement) -> Text {
  rows: List<List<Text>> = statement.markets.map(market => [
    market.product,
    market.made_in,
    market.sold_in,
    shown(market.billed),
    shown(market.earned),
    shown(market.overbilled()),
  ])
  section(
    "By product and country, before minimums",
    ["Product", "Made in", "Sold in"],
    ["Billed", "Earned", "Overbilled"],
    rows,
  )
}

fn by_year(statement: Statement) -> Text {
  if statement.years.is_empty() and statement.part_paid_year is some(part) {
    return "By year: no sales before {part.year}\n"
  }

  rows: List<List<Text>> = statement.years.map(year => [
    "{year.year}",
    shown(year.billed),
    shown(year.earned),
    shown(year.minimum),
    shown(year.paid),
    shown(year.due),
    shown(year.overpaid()),
  ])
  section("By year", ["Year"], ["Billed", "Earned", "Minimum", "Paid", "Due", "Overpaid"], rows)
}

fn gap(overpaid: Amount, if_even: Str) -> Text {
  if overpaid > 0 {
    "{shown(overpaid)} overpaid"
  } else if overpaid < 0 {
    "{shown(-overpaid)} underpaid"
  } else {
    if_even
  }
}

fn balance(statement: Statement) -> Text {
  var text = "Difference: {gap(statement.overpaid, "none")}\n"
  if statement.earlier_credit > 0 {
    text.add("Earlier credit: {shown(statement.earlier_credit)}\n")
  }

  if statement.credit > 0 {
    text.add("Credit to the manufacturer: {shown(statement.credit)}\n")
  }

  if statement.arrears > 0 {
    text.add("Owed to the university: {shown(statement.arrears)}\n")
  }

  text
}

fn part_paid(year: PartPaidYear, last_paid: Date) -> Text {
  section(
    "Part-paid year",
    ["Year", "Paid through"],
    ["Paid so far", "Owed so far"],
    [["{year.year}", "{last_paid}", shown(year.paid_so_far), shown(year.owed_so_far)]],
  ) + "\n{year.year} so far: {gap(year.overpaid, "neither overpaid nor underpaid")}\n"
}

fn schedule_by_period(schedule: Schedule) -> Text {
  rows: List<List<Text>> = schedule.payments.map(payment => [
    "{payment.bill.ends_on()}",
    shown(payment.bill.earned),
    shown(payment.bill.due()),
    shown(payment.credit_used),
    shown(payment.cash),
    shown(payment.bill.paid_so_far()),
    shown(payment.bill.excess()),
    shown(payment.credit_left),
  ])
  section(
    "Payments to come",
    ["Period ends"],
    ["Earned", "Bill", "Credit used", "To pay", "Paid so far", "Excess", "Credit left"],
    rows,
  )
}

fn schedule_by_year(schedule: Schedule) -> Text {
  rows: List<List<Text>> = schedule.payments.map(payment => [
    "{payment.bill.year}",
    shown(payment.bill.earned),
    shown(payment.bill.minimum),
    shown(payment.credit_used),
    shown(payment.cash),
    shown(payment.credit_left),
  ])
  section(
    "Using the credit",
    ["Year"],
    ["Earned", "Minimum", "Credit used", "To pay", "Credit left"],
    rows,
  )
}

fn unused_credit(schedule: Schedule) -> Text { "Unused credit: {shown(schedule.unused)}\n" }

fn shown(amount: Amount) -> Text { amount.text().with_commas() }

// A table whose columns of words come before its columns of amounts.
fn section(title: Str, words: List<Text>, amounts: List<Text>, rows: List<List<Text>>) -> Text {
  if rows.is_empty() { return "{title}: no sales\n" }
  alignments = List.filled(words.size, Align.left) + List.filled(amounts.size, Align.right)
  "{title}\n{unicode.format_table([words + amounts] + rows, alignments)}"
}
