# Notes

## Rules that must always hold
1. A sale bears one royalty, however many patents cover it.
2. A sale bears the patent rate only while a patent covers that product where it was made or sold.
   Otherwise it bears the know-how rate.
3. Deductions never push the rate below the contract's floor.
4. A patent's loss affects earlier sales only if the license says so.
5. Losing a patent never raises a royalty, and a product that the grant leaves out bears what it
   would if it had never been listed. README.md explains both, under "Losses and the know-how share".
6. Credit never takes a year's cash below its minimum. All of `paid_so_far` counts toward that.
7. No credit is lost, and none is used twice.
8. Paying by periods never changes what a year costs. Its cash and credit, with what was already
   paid and less any excess, come to its royalties or its minimum, whichever is more.
9. If a statement is settled, some of its payments are made and `paid_through` moves on as
   README.md says, the remaining payments stay the same.
10. If a late sale or a restoration is entered as README.md says, the license costs in the end what
    it would have cost had that been known from the start.
11. Records are refused only for the reasons under "What the records may say", and settling accepted
    records never gets them refused.

## Other rules

### Patents and rates
- A sale is "earlier" if it came before the loss, and not before the news of it. A lapse that's
  noticed two years late reprices those two years under any license.
- A late grant raises the rate on earlier sales only if the license says so.
- A change counts as soon as it's entered. A grant dated 2099 makes back royalties owed now.
- A lapse in a history reaches back like any other, even if the patent had already ended. So if an
  earlier revocation is learned of later, the lapse's credit stands until the office removes that
  lapse, as for a restoration with no gap.
- A lapse that's restored with a gap is still a loss, and reaches back like any other.
- A status applies from the start of its day, and a patent covers the day that it expires.
- On the day of a grant, a narrowing comes before it, and a lapse or a revocation after it.
- Making is judged on the day the goods were made, so stock made before a lapse is still covered.
- A reach in months starts on the same day of the month, or on the last day of a shorter month.

### Deductions
- A royalty is rounded for each sale, with half a cent going up. A deduction is rounded down, and
  the floor up.
- What the floor keeps a sale from deducting isn't carried to another sale or year.

### Years and the difference
- A year is a calendar year. Its minimum outlives the patents, until the license's list lowers it.
- The difference is measured from what the sales would have been billed before the later changes,
  with each year's minimum. A sale can give the royalty that was really billed.
- Royalties count toward their own year's minimum. Neither a shortfall nor an excess carries over.
- A year that's been paid for is taken to have been paid in full, with any shortfall.
- Overpaid and underpaid years are netted, and arrears are met from any earlier credit first.
- Credit that later years can't absorb is reported as unused. It's never paid out, never expires
  and earns no interest.

### Periods and the schedule
- Periods follow the calendar, and a sale belongs to the period in which it was sold.
- At a period's end, a year owes the royalties earned in it so far. From the period in which its
  minimum is due, it owes the minimum if that's more.
- A `paid_through` of December 31 means the whole year. Any other period's last day leaves a
  part-paid year. If `paid_so_far` is left out, it's what that year would owe so far on what its
  paid sales were billed.
- A part-paid year shows what it has paid, what it owes so far, and the gap. Its paid sales are in
  the totals by product and country, and show as billed. It stays out of the table of years, the
  difference, the credit and the arrears, since its own remaining payments settle it.
- The schedule has every period after `paid_through`, even an empty one, to the end of the last
  sale's year or the part-paid year, whichever is later. Its sales are billed at the new rates.
- A period's bill is what its year owes so far, less what has been paid for that year by cash or
  credit, and is never below zero. Under a yearly license, it includes any installments that were
  already made.
- Bills are met in cash until the year's payments reach its minimum, then from credit while it
  lasts, and then in cash again.
- If the part-paid year ends still overpaid, the excess joins the credit at its last period. It
  isn't set against the statement's arrears, which are paid apart from the schedule.
- The report shows the schedule for every half-yearly or quarterly license, and for a yearly one
  only if there's credit.

### What the records may say
- Reading refuses bad JSON, an unknown, missing or repeated field, a value that's out of its range
  or form, a floor above its rate, two minimums from the same year, goods that are sold before
  they're made, and a patent that expires before it's filed.
- It also refuses a know-how rate or floor above the patent's, or losing a patent could raise a
  royalty.
- Net sales can't be negative, so returns are taken off the sale that they belong to.
- Country codes are only compared with each other, so UK isn't GB, and EP isn't DE.
- Records are refused for a repeated id, a product that the license doesn't list, a change to an
  unknown patent, a status before the filing, a narrowing of a product that the patent doesn't list,
  a second grant or one after a lapse or revocation, a `paid_through` that ends none of the
  license's periods, a billed royalty on a sale after `paid_through`, `paid_so_far` with no
  part-paid year, or a total that doesn't fit in 64 bits of cents.
- They're refused for a change that its patent's history already has, with the same day and status.
  For a narrowing, that means the same products, in any order.
- They're refused for a lapse in `changes` that's after the patent's expiry, or by whose day the
  history or another change has the patent lapsed or revoked.
