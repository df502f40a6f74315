// Lays out a statement for people to read.
pub module

import unicode { Align }
import ./credit { Schedule }
import ./money { Amount }
import ./royalties { Statement }

pub fn summary(statement: Statement) -> Text {
  sections: List<Text> = [by_market(statement), by_year(statement), balance(statement)]
  if statement.credit == 0 { return sections.join("\n") }
  (sections + [credit_schedule(statement.schedule)]).join("\n")
}

// Lists every sale, with a patent that covers it now. One that's still to be paid for has no
// billed royalty.
pub fn sales(statement: Statement) -> Text {
  last_paid = statement.paid_through.last_day()
  rows: List<List<Text>> = statement.lines.map(line => [
    line.sale.id,
    "{line.sale.sold_on}",
    line.after.covered_by else "(know-how)",
    shown(line.sale.net_sales),
    shown(line.after.charge.gross),
    shown(line.after.charge.deduction),
    shown(line.earned()),
    if line.sale.sold_on <= last_paid { shown(line.billed()) } else { "" },
  ])
  section(
    "Sales",
    ["Sale", "Sold on", "Covered by"],
    ["Net sales", "Gross", "Deduction", "Earned", "Billed"],
    rows,
  )
}

fn by_market(statement: Statement) -> Text {
  rows: List<List<Text>> = statement.markets.map(market => [
    market.product,
    market.made_in,
    market.sold_in,
    shown(market.billed),
    shown(market.earned),
    shown(market.overbilled()),
  ])
  section(
    "By product and country, before minimums",
    ["Product", "Made in", "Sold in"],
    ["Billed", "Earned", "Overbilled"],
    rows,
  )
}

fn by_year(statement: Statement) -> Text {
  rows: List<List<Text>> = statement.years.map(year => [
    "{year.year}",
    shown(year.billed),
    shown(year.earned),
    shown(year.minimum),
    shown(year.paid),
    shown(year.due),
    shown(year.overpaid()),
  ])
  section("By year", ["Year"], ["Billed", "Earned", "Minimum", "Paid", "Due", "Overpaid"], rows)
}

fn balance(statement: Statement) -> Text {
  difference = if statement.overpaid > 0 {
    "{shown(statement.overpaid)} overpaid"
  } else if statement.overpaid < 0 {
    "{shown(-statement.overpaid)} underpaid"
  } else {
    "none"
  }

  var text = "Difference: {difference}\n"
  if statement.earlier_credit > 0 {
    text.add("Earlier credit: {shown(statement.earlier_credit)}\n")
  }

  if statement.credit > 0 {
    text.add("Credit to the manufacturer: {shown(statement.credit)}\n")
  }

  if statement.arrears > 0 {
    text.add("Owed to the university: {shown(statement.arrears)}\n")
  }

  text
}

fn credit_schedule(schedule: Schedule) -> Text {
  rows: List<List<Text>> = schedule.payments.map(payment => [
    "{payment.bill.year}",
    shown(payment.bill.earned),
    shown(payment.bill.minimum),
    shown(payment.credit_used),
    shown(payment.cash),
    shown(payment.credit_left),
  ])
  section(
    "Using the credit",
    ["Year"],
    ["Earned", "Minimum", "Credit used", "To pay", "Credit left"],
    rows,
  ) + "\nUnused credit: {shown(schedule.unused)}\n"
}

fn shown(amount: Amount) -> Text { amount.text().with_commas() }

// A table whose columns of words come before its columns of amounts.
fn section(title: Str, words: List<Text>, amounts: List<Text>, rows: List<List<Text>>) -> Text {
  if rows.is_empty() { return "{title}: no sales\n" }
  alignments = List.filled(words.size, Align.left) + List.filled(amounts.size, Align.right)
  "{title}\n{unicode.format_table([words + amounts] + rows, alignments)}"
}
