# Notes

## Rules that must always hold
1. A sale bears one royalty, however many patents cover it. That's at the patent rate only while a
   patent covers the product where it was made or sold, and otherwise at the know-how rate.
2. Deductions never push the rate below the contract's floor.
3. A patent's loss affects earlier sales only if the license says so.
4. Losing a patent never raises a royalty, and a product that the grant leaves out bears what it
   would if that patent had never listed it. See "Losses and the know-how share" in README.md.
5. Credit never takes a year's cash below its minimum. All of `paid_so_far` counts toward that.
6. No credit is lost, and none is used twice.
7. Paying by periods never changes what a year costs. Its cash and credit, with what was already
   paid and less any excess, come to its royalties or its minimum, whichever is more.
8. If a statement is settled, some of its payments are made and `paid_through` moves on as
   README.md says, the remaining payments stay the same.
9. If a late sale or a restoration is entered as README.md says, the license costs in the end what
   it would have cost had that been known from the start.
10. Records are refused only for the reasons under "What the records may say", and settling accepted
    records never gets them refused.

## Other rules

### Patents
- A sale is "earlier" if it came before the loss, and not before the news of it. A lapse that's
  noticed two years late reprices those two years under any license.
- A change counts as soon as it's entered. A grant dated 2099 makes back royalties owed now.
- A lapse in a history reaches back like any other, even if the patent was restored after a gap or
  had already ended. So if the office learns of an earlier revocation, the lapse's credit stands
  until it removes that lapse, as for a restoration with no gap.
- A status applies from the start of its day, and a patent covers the day that it expires. A lapse
  or a revocation on the day of the grant comes after it.
- A reach in months starts on the same day of the month, or on the last day of a shorter month.

### Deductions
- A royalty is rounded for each sale, with half a cent going up. A deduction is rounded down, and
  the floor up.
- What the floor keeps a sale from deducting isn't carried to another sale or year.

### Years and the difference
- A year is a calendar year, and a sale belongs to the year and the period in which it was sold.
- A minimum outlives the patents, until the license's list lowers it.
- Royalties count only toward their own year's minimum, and a shortfall doesn't carry over. A year
  that's been paid for is taken to have been paid in full, with any shortfall.
- Overpaid and underpaid years are netted, and arrears are met from any earlier credit first.
- Credit that later years can't absorb is reported as unused. It's never paid out, never expires
  and earns no interest.

### The schedule and the report
- Under a yearly license, a year's bill includes any installments that were already made.
- If the part-paid year ends still overpaid, the excess joins the credit at its last period. It
  isn't set against the statement's arrears, which are paid apart from the schedule.
- The report shows a part-paid year apart from the table of years, with what it has paid, what it
  owes so far, and the gap. Its paid sales show as billed.
- The report shows the schedule for every half-yearly or quarterly license, and for a yearly one
  only if there's credit.

### What the records may say
- Reading refuses bad JSON, an unknown, missing or repeated field, a value of the wrong form, and
  one that breaks a rule under "What's checked at run time" in README.md.
- Net sales can't be negative, so returns are taken off the sale that they belong to.
- Country codes are only compared with each other, so UK isn't GB, and EP isn't DE.
- Records are refused for a repeated id, a product that the license doesn't list, a change to an
  unknown patent, a status before the filing, a narrowing of a product that the patent doesn't list,
  a second grant or one after a lapse or revocation, a `paid_through` that ends none of the
  license's periods, a billed royalty on a sale after `paid_through`, `paid_so_far` with no
  part-paid year, or a total that doesn't fit in 64 bits of cents.
- They're refused for a change that its patent's history already has, with the same day and status.
  For a narrowing, that means the same products, in any order. But a revocation or a narrowing
  that's in `changes` twice is accepted, and counts once.
- They're refused for a lapse in `changes` that's after the patent's expiry, or by whose day the
  history or another change has the patent lapsed or revoked.
