# Royalties After Patents Fall

This is a Stet library, with a small command, for a university's technology transfer office. It
works out how much a manufacturer has overpaid or underpaid on a license once the patents behind
that license have changed.

The manufacturer pays a royalty on each sale. It pays the higher *patent rate* while one of the
university's patents covers the product where it's made or sold. Otherwise it's using only the
university's unpatented know-how, and pays the lower *know-how rate*. So when a patent lapses, is
narrowed or is revoked, sales may have been billed too much, and when one is granted late, they may
have been billed too little.

The office enters the license, the patents, the sales and those changes. The program prices each
sale without the changes and with them, allowing for the license's deductions and annual minimums.
It returns a *statement*, which has the difference and a schedule for using any credit. A license
may be paid by the year, the half year or the quarter, and recalculated after any payment.

## An example

A license charges 5% on probes under a patent and 2% for know-how, with a minimum of 15,000 a year.
The manufacturer has paid for 2026 at 5%, and the office then learns that the patent lapsed as that
year began. These records are in [examples/lapse.json](examples/lapse.json):

```json
{
  "license": {
    "products": {
      "probe": {"patent": {"percent": 5, "floor": 3}, "know_how": {"percent": 2, "floor": 1}}
    },
    "minimums": [{"from_year": 2026, "amount": 15000}]
  },
  "patents": [
    {"id": "US-1", "country": "US", "products": ["probe"],
     "filed_on": "2015-01-01", "expires_on": "2035-01-01",
     "history": [{"on": "2018-01-01", "status": "granted"}]}
  ],
  "changes": [{"patent": "US-1", "on": "2026-01-01", "status": "lapsed"}],
  "sales": [
    {"id": "sold-26", "product": "probe", "made_in": "US", "sold_in": "US",
     "sold_on": "2026-06-30", "net_sales": 1000000},
    {"id": "forecast-27", "product": "probe", "made_in": "US", "sold_in": "US",
     "sold_on": "2027-06-30", "net_sales": 2000000}
  ],
  "paid_through": 2026
}
```

In this folder, build the command and run it on those records:

    stet build src/royalties/main.stet -o tmp/royalties
    tmp/royalties examples/lapse.json

It prints this report:

```text
By product and country, before minimums
Product  Made in  Sold in     Billed     Earned  Overbilled
probe    US       US       50,000.00  20,000.00   30,000.00

By year
Year     Billed     Earned    Minimum       Paid        Due   Overpaid
2026  50,000.00  20,000.00  15,000.00  50,000.00  20,000.00  30,000.00

Difference: 30,000.00 overpaid
Credit to the manufacturer: 30,000.00

Using the credit
Year     Earned    Minimum  Credit used     To pay  Credit left
2027  40,000.00  15,000.00    25,000.00  15,000.00     5,000.00

Unused credit: 5,000.00
```

The sale in 2026 was billed 50,000 and now earns 20,000, so the manufacturer has a credit of 30,000.
It can use only 25,000 of that in 2027, since it still has to pay that year's minimum in cash.

## The command

There are two larger examples, and two options:

    tmp/royalties examples/probes.json           # several patents, products and countries
    tmp/royalties examples/probes.json --sales   # each sale too, as in examples/probes.txt
    tmp/royalties examples/probes.json --json    # the whole statement, for another program
    tmp/royalties examples/quarterly.json        # in mid-year, as in examples/quarterly.txt

With no file, the command reads standard input. It exits with 1 for a mistake in the records, with 2
for a wrong option or a file that can't be read, with 3 if the output couldn't be written, and with
141 if its reader closes the pipe.

## The library

The library is the modules in this folder, and it does no input or output. To use it in a Stet
project, run `stet add DIR office/royalties` there, where DIR is this folder and `office` is any
name.

```stet
import io
import office/royalties { recalculate }
import office/royalties/records { Records }

fn main() {
  var records = Records.from_json(io.read("examples/probes.json"))
  records.license.patent_terms.reach_back.revocation = :no  // What if the license were silent?
  statement = recalculate(records)
  for payment in statement.schedule.payments {
    Console.print("{payment.bill.year}: use {payment.credit_used}, and pay {payment.cash}")
  }
}
```

A payment has its `credit_used`, `cash` and `credit_left`, and its `bill` has the period's `earned`,
`ends_on()`, `due()`, `paid_so_far()` and `excess()`. In JSON, those four methods are fields of the
payment. In mid-year, `statement.part_paid_year` has that year's `paid_so_far`, `owed_so_far` and
`overpaid`. `paid_through` is `:year(2026)` or `:day(date)`, and a statement repeats it as entered.

`recalculate` fails with a `records.Problem` if the records contradict themselves, and with
`money.TooLarge` if a total doesn't fit in 64 bits of cents.

## The records

[examples/probes.json](examples/probes.json) uses most of these fields. Amounts are in one currency,
with two decimal places. A rate of 2.5 means 2.5%. A country is two capital letters, and a date is
2026-01-31. A field with a default may be left out. [NOTES.md](NOTES.md) has the finer rules, such
as how amounts are rounded and which records are refused.

| Field | Meaning | Default |
|-|-|-|
| `license.products` | Each product's `patent` and `know_how` rates, each with a `percent` and a `floor` | |
| `license.deductible_percent` | How much of the royalties paid to others may be deducted | 0 |
| `license.know_how_deductible_percent` | The same for a sale at the know-how rate, from 0 to 100. It may be above `deductible_percent`, or [below it](#losses-and-the-know-how-share) | `deductible_percent` |
| `license.minimums` | Each annual minimum's `amount`, which stands `from_year` until the next | none |
| `license.patents_count_where` | Where a patent has to be in force: `"made"`, `"sold"` or `"made_or_sold"`. Making is judged on `made_on`, so stock that was made before a lapse is still covered | either |
| `license.patent_terms.before_grant` | An application bears the `"know_how_rate"`, the `"patent_rate"`, or `"back_royalties"` to its filing once it's granted | know-how |
| `license.patent_terms.reach_back` | For each of `lapse`, `narrowing` and `revocation`, which earlier sales it affects: `"no"`, `{"months": 12}` or `"to_filing"` | no |
| `license.payments` | `"yearly"`, `"half_yearly"` or `"quarterly"`, by the calendar | yearly |
| `license.minimum_due` | Whether a year's minimum is due at its `"last_payment"` or its `"first_payment"` | last |
| `patents` | Each has an `id`, a `country`, `products`, `filed_on` and `expires_on`. Its `history` lists the `on` and `status` of what past billing already allowed for, such as its grant | none |
| `changes` | What past billing didn't allow for, so not what a history already has, nor a lapse of a patent that has ended. Each has a `patent`, `on` and a `status`: `"granted"`, `"lapsed"`, `"revoked"` or `{"narrowed_to_exclude": ["probe"]}` | none |
| `sales` | Each has an `id`, a `product`, `made_in`, `sold_in`, `sold_on` and `net_sales`. It may have `made_on`, `paid_to_others`, and `billed`, the royalty that was really billed, which is 0 for [a late sale](#a-sale-thats-reported-late) | |
| `paid_through` | The last year that's been paid for, such as 2026, or the last day of the last such period, such as `"2026-06-30"`. Any day but December 31 leaves its year *part-paid*. Later sales, real or forecast, make the schedule, at the rates after the changes | |
| `earlier_credit` | Credit from an earlier statement that's still on hand after paying for `paid_through` | 0 |
| `paid_so_far` | Only if `paid_through` leaves a year part-paid: the total paid for that year, by cash or credit | what its paid periods were billed, with any minimum that was due |

Start at any year, but enter all of the sales from then on, since a year's sales count toward its
minimum together.

## Losses and the know-how share

A *loss* is a lapse, a narrowing or a revocation. It moves a sale to the know-how rate unless
another patent covers it, and that rate is never the higher. But each rate has its own *share*,
which is how much of the royalties paid to others may be deducted, whether or not the sale has been
paid for. Where the know-how share is the smaller, the smaller deduction could outweigh the lower
rate.

Take 5% under a patent and 2% for know-how, both with a floor of 1%, and shares of 50 and 0. A sale
of 1,000,000 with 80,000 paid to others bears 10,000 under a patent, and 20,000 if it never had one.

- **A loss never raises a royalty.** A sale that a patent would cover but for a loss is *capped* at
  what it would bear at the patent rate, however long that loss has been in the history. It deducts
  just enough more than its share, even a share of 0, so that sale still bears 10,000 after a lapse.
- **A product that the grant leaves out had no patent to lose.** It's *left out* if a narrowing
  excludes it by the day of the grant, and it's priced as if that patent had never listed it. It
  bears no back royalties, even with no `reach_back` term, and it isn't capped, so such a narrowing
  raises that sale to 20,000. But if applications bear the patent rate, nothing is left out, and
  that narrowing is a loss like any other.
- **An expiry isn't a loss, and a grant can lower a royalty.** That sale bears 20,000 once its
  patent has expired, and falls from 20,000 to 10,000 when a patent that covers it is granted.

## After a payment

First settle the statement, even if nothing more has been paid yet:
1. Move its changes into the patents' histories, and remove any `billed` amounts or update them to
   what was earned, or the next statement will count them again.
2. Set `earlier_credit` to its "Credit to the manufacturer", or to 0 if it has none. Don't enter its
   "Unused credit", which is only what will be left after the whole schedule. Collect anything "Owed
   to the university" separately, since no later statement shows it.
3. If it has a part-paid year, set `paid_so_far` to that year's "Paid so far".

Then, after any of its schedule's payments, even one of 0.00, go by the last row that's been paid:
1. Set `paid_through` to the day that its period ends, or to its year if that's December 31.
2. Set `earlier_credit` to its "Credit left", which includes any excess. If the report shows no
   schedule, that's 0.
3. Set `paid_so_far` to its "Paid so far". If the row ends its year, remove `paid_so_far` instead.

The remaining payments then stay the same. If a period's real sales differ from their forecast,
enter them and recalculate before it's paid.

## A sale that's reported late

The records can't show that a sale was never billed. **Every sale through `paid_through` counts as
billed and paid for,** at its royalty before the changes, unless its `billed` says otherwise.

So enter a late sale on its real `sold_on`, with `"billed": 0`, and leave `paid_so_far` and
`earlier_credit` as they are. The next statement charges for it, and you settle that as usual. If
it's from before the year that your records start at, also enter the other sales from its year on,
with what they were billed. A sale after `paid_through` takes no `billed`, since the schedule bills
it.

## A patent that's restored

No status restores a patent, so you edit its entry. Past billing is worked out from the histories,
so editing one would change what the sales seem to have been billed, unless you enter that first.

1. **Before you touch the patent,** run the records with `--sales`. Give every sale through
   `paid_through` its amount in the "Billed" column as its `billed`, even one from before the lapse.
2. If the restoration left no gap, remove the lapse from the patent's history or from `changes`,
   along with any entry that corrected its day.
3. If it left a gap, keep the lapse, and enter the rest of the term, if there is any, as another
   patent. It has a new id, and the same country, products and expiry. Its `filed_on` is the day of
   the restoration, and not the real filing. Its history has the patent's grant, narrowings and
   revocation, with any that came before the restoration dated on that day.
4. Recalculate, with `paid_so_far` and `earlier_credit` as they were, and settle that statement as
   usual. It takes back any credit that no longer stands.

Take step 1, too, before you correct anything else in a patent that past billing went by.

### News that comes after a gap

After a gap, the patent has two entries. The old one is for the time before the lapse, and the new
one begins on the day of the restoration. Enter later news in `changes` like this:

| The news | On the old entry | On the new entry |
|-|-|-|
| A narrowing, a revocation or a grant from before the restoration | Its real day | The day of the restoration |
| A narrowing or a revocation since then | Its real day | Its real day |
| A lapse or a grant since then | Nothing | Its real day |

Under back royalties, a grant since the restoration also reaches the time before the gap, so the old
entry needs two more steps:
1. Give it a grant on the day of its lapse.
2. Date any narrowing that came between the lapse and the real grant on that same day.

## What's proved

These hold for every statement that `recalculate` returns. The proofs begin with the records as
values and end with the statement, so they don't cover reading or printing.

**The rate**
- Each sale has one royalty. It's at its product's patent rate if any patent covers the sale, and
  otherwise at the know-how rate. The patent that its line names is one that covers it.
- A patent is tried where and when the goods were made, where and when they were sold, or both, as
  the license says. It has its history and just the changes that name it.
- A patent covers its own country, products and term, from where `before_grant` begins it until a
  loss of that product, and nothing else. Each kind of loss reaches back by its own term, to the
  day, and by default not at all.
- A deduction never takes the rate below that rate's floor, even by a fraction of a cent.
- A sale deducts the license's share for its rate, in full where the floor allows, unless that would
  put it above [its cap](#losses-and-the-know-how-share). It then bears just its cap.
- A product that the grant leaves out gets just the price that it would if that patent had never
  listed it.
- With no `know_how_deductible_percent`, every sale goes by `deductible_percent`, with no exception.

**Losses.** Take any records, and add one or more lapses, narrowings or revocations to their
changes. If the records give a statement both before and after:
- No sale's royalty goes up, unless those changes leave its product out of a grant and the know-how
  share is the smaller.
- Unless some sale meets that exception, no paid year's due goes up, and the difference never moves
  against the manufacturer.
- A sale's line stays the same unless one of those changes is to its product, in a country where it
  was made or sold. That change must also come by the day of the sale, reach back to it under the
  license, or end its back royalties by leaving the product out of a grant.

Where all of the changes are of those kinds, the first and last of these also hold between a line's
own two prices, without the changes and with them.

**The difference and the credit**
- The years that are paid in full run from the first sale's. Each adds up its sales, with a sale's
  `billed` amount in place of its old royalty, and applies its minimum. The difference adds up those
  years.
- A year owes its royalties so far, or its minimum if that's due by then and is more.
- A part-paid year is in neither the difference, the credit nor the arrears, since its own remaining
  payments settle it. What it has paid is `paid_so_far`, or else what it would owe on what its paid
  sales were billed.
- The totals by product and country add up the sales through `paid_through`, each once.

**The schedule**
- It has each later period in turn, even an empty one, to the end of the last sale's year or the
  part-paid year, whichever is later.
- A period's bill is what its year owes so far, less what's been paid for that year by cash or
  credit, and is never below zero.
- A bill is met in cash until its year's payments reach the minimum, then from credit while it
  lasts, and then in cash again. No credit is lost or used twice, including any excess.
- Each year costs its royalties or its minimum, whichever is more. That cost is its cash and credit,
  plus what was already paid, less any excess.
- Credit never takes a year's cash below its minimum. All of `paid_so_far` counts as cash here,
  since the records don't say how much of it was credit.
- Settle a statement, make any number of its payments in order, and enter them as "After a payment"
  says, changing nothing else. Those records are never refused as a `Problem`. Unless a total is too
  large, their statement has no difference, and just the remaining payments. Nothing checks that you
  followed those steps.

**Late sales and restorations**
- Adding late sales or editing the patents, as the steps above say, never changes what a year is
  taken to have paid, whether it's paid in full or in part. What the license then costs in the end
  is only tested.

**Refusals**
- `recalculate` fails with a `Problem` exactly when the records contradict themselves in one of the
  ways that NOTES.md lists, apart from those that reading refuses. Otherwise it can only fail with
  `TooLarge`, and not while all of the net sales, `billed` amounts, minimums, earlier credit and
  `paid_so_far` add up to nine trillion or less. It never panics, though it can run out of memory.

## What's checked at run time

The proofs rely on these rules, which are checked as each value is read or built. A file that breaks
one is refused, and a program that builds such a value itself panics at that line.
- Amounts and rates are in their ranges, and a country code is two capital letters.
- A floor isn't above its rate, and neither the know-how rate nor its floor is above the patent's.
- Goods aren't sold before they're made, and a patent doesn't expire before it's filed.
- No two minimums begin in the same year.
- A bill's royalties so far fit in an amount.

## What's only tested

These jobs have tests, but no proof:
- Reading JSON, including that a term which is left out of the file gets its default.
- Reading a statement's JSON, including one from before there were periods.
- The report, the JSON output and the exit codes, and the subtractions in `PaidYear.overpaid` and
  `Market.overbilled`.
- That above nine trillion, `TooLarge` is only for a total that really doesn't fit.
- Which problem a refusal names, which covering patent a line names, and the order of the totals by
  product and country, with no row for a market that has no paid sales.
- That after a late sale, or a restoration with or without a gap, the license costs in the end what
  it would have cost had that been known from the start.

The tests also compare the amounts with a separate plain model on generated licenses, and run
200,000 sales under 200 patents through the built command, by the year, by the quarter and with a
separate share for know-how.
