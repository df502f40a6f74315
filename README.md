# Royalties After Patents Fall

A Stet library that recalculates a university's license royalties when patents lapse, narrow, are
revoked or are granted late. It prices each sale without the changes and with them, reapplies
deductions and annual minimums, and returns the difference and a schedule for using any credit.

## The command

    stet build
    tmp/main examples/probes.json           # the difference and the schedule
    tmp/main examples/probes.json --sales   # each sale too, as in examples/probes.txt
    tmp/main examples/probes.json --json    # the whole statement, for another program

With no file, it reads standard input. It exits with 1 for a mistake in the records, with 2 for a
wrong option or a file that can't be read, and with 3 if the output couldn't be written.

## The library

It's all of src/ but main.stet, and it does no input or output.

```stet
import io
import ./records { Records }
import ./royalties { recalculate }

fn main() {
  var records = Records.from_json(io.read("examples/probes.json"))
  records.license.patent_terms.reach_back.revocation = :no  // What if the license were silent?
  statement = recalculate(records)
  for payment in statement.schedule.payments {
    Console.print("{payment.bill.year}: use {payment.credit_used}, and pay {payment.cash}")
  }
}
```

`recalculate` fails with a `records.Problem` if the records contradict themselves, and with
`money.TooLarge` if a total doesn't fit in 64 bits of cents.

## The records

Start from [examples/probes.json](examples/probes.json). Amounts are in one currency, with two
decimal places. A rate of 2.5 means 2.5%. A country is two capital letters, and a date is
2026-01-31. A field with a default may be left out.

| Field | Meaning | Default |
|-|-|-|
| `license.products` | Each product's `patent` and `know_how` rates, each with a `percent` and a `floor` | |
| `license.deductible_percent` | How much of the royalties paid to others may be deducted | 0 |
| `license.minimums` | Each annual minimum's `amount`, which stands `from_year` until the next | none |
| `license.patents_count_where` | Where a patent has to be in force: `"made"`, `"sold"` or `"made_or_sold"` | either |
| `license.patent_terms.before_grant` | An application bears the `"know_how_rate"`, the `"patent_rate"`, or `"back_royalties"` to its filing once it's granted | know-how |
| `license.patent_terms.reach_back` | For each of `lapse`, `narrowing` and `revocation`, which earlier sales it affects: `"no"`, `{"months": 12}` or `"to_filing"` | no |
| `patents` | Each has an `id`, a `country`, `products`, `filed_on` and `expires_on`. Its `history` lists the `on` and `status` of what past billing already allowed for, such as its grant | none |
| `changes` | What past billing didn't allow for. Each has a `patent`, `on` and a `status`: `"granted"`, `"lapsed"`, `"revoked"` or `{"narrowed_to_exclude": ["probe"]}` | none |
| `sales` | Each has an `id`, a `product`, `made_in`, `sold_in`, `sold_on` and `net_sales`. It may have `made_on`, `paid_to_others`, and `billed`, the royalty that was really billed | |
| `paid_through` | The last year that's been paid for. Later sales, real or forecast, make the schedule | |
| `earlier_credit` | Credit that an earlier recalculation left unused | 0 |

Start at any year, but enter all of the sales from then on, since a year's sales count toward its
minimum together. Once a statement is settled, move its changes into the patents' histories, and
remove or update any `billed` amounts, or the next statement will count them again.

## What's proved

These hold for every statement that the library returns.

- Each sale has one royalty. It's at the patent rate if any patent covers the sale, and otherwise at
  the know-how rate.
- A patent covers nothing outside its country, products and term, or after its loss. If no loss
  reaches back, it covers all of those from its grant until they're lost.
- A deduction is never more than the license's share, and never takes the rate below the floor, even
  by a fraction of a cent. It's taken in full where the floor allows.
- When the changes are all losses, no sale's royalty is higher with them than without.
- Nor do they change a sale that came before them all, unless the license reaches back for that kind
  of loss. The exception is an application that's lost or narrowed by the day of its grant, under a
  license with back royalties, since those are only for what's granted.
- Each year's amounts add up its sales and apply its minimum, and the difference adds up the years.
- No scheduled payment is below that year's minimum. Credit is used as early as that allows, and none
  is lost or used twice.

## What's only tested

- Which patents a change is applied to, which products a loss takes away, and how the two countries
  and dates of a sale are tried against a patent.
- Which `reach_back` term goes with each kind of loss, where a reach in months begins, and what an
  application covers under `"patent_rate"` and `"back_royalties"`.
- That a sale's `billed` amount stands in for its old royalty.
- That the schedule runs to the last sale's year, and the totals by product and country.
- That sound records are accepted and contradictory ones refused, reading JSON, and the report.

The tests compare the amounts with a separate plain model on generated licenses, and run 200,000
sales under 200 patents through the built command. The ranges of amounts and rates are checked at
run time, as they're read.
