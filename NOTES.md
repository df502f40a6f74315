# Notes

## Open questions
SPEC.md is silent on these. Each is followed by what the program does today.

- **What is the difference measured from?** From what the sales would have been billed before the
  later changes, with each year's minimum. A sale can give the royalty that was really billed.
- **Is a sale "earlier" than a loss, or than the news of it?** Than the loss. A lapse that's noticed
  two years late reprices those two years under any license.
- **Does a late grant raise the rate on earlier sales?** Only if the license says so.
- **Does a narrowing by the day of a late grant forfeit back royalties, with no `reach_back` term?**
  Yes, on the products that it excludes, since no granted patent ever covered them. The alternative
  is to charge them the patent rate from the filing to the narrowing.
- **Should a change that's only expected count already?** It does, since the records have no date of
  their own. A grant dated 2099 makes back royalties owed now. The alternative is an "as of" date,
  after which a change affects only the schedule.
- **Can a patent lapse after it has expired?** It's accepted, and reaches back like any lapse, so
  don't enter an expiry as one. The alternative is to refuse it.
- **May know-how have a higher floor than the patent rate?** No, so a license of 5% with a floor of
  2.5%, and 3% for know-how with no deductions, is refused. Allowing it would give up rule 5.
- **Does the annual minimum outlive the patents?** Yes, until the license's own list lowers it.
- **Which year is "annual"?** The calendar year.
- **What becomes of credit that later years can't absorb?** It's reported as unused. It's never
  paid out, never expires and earns no interest.

## Rules that must always hold
1. A sale bears one royalty, however many patents cover it.
2. A sale bears the patent rate only while a patent covers that product where it was made or sold.
   Otherwise it bears the know-how rate.
3. Deductions never push the rate below the contract's floor.
4. A patent's loss affects earlier sales only if the license says so.
5. Losing a patent never raises a royalty.
6. Credits never reduce a payment below the annual minimum.
7. No credit is lost, and none is used twice.

## Other rules
- A status applies from the start of its day, and a patent covers the day that it expires.
- On the day of a grant, a narrowing comes before it, and a lapse or a revocation after it.
- Making is judged on the day the goods were made, so stock made before a lapse is still covered.
- A reach in months starts on the same day of the month, or on the last day of a shorter month.
- A royalty is rounded for each sale, with half a cent going up. A deduction is rounded down, and
  the floor up.
- What the floor keeps a sale from deducting isn't carried to another sale or year.
- Royalties count toward their own year's minimum. Neither a shortfall nor an excess carries over.
- A year that's been paid for is taken to have been paid in full, with any shortfall.
- Overpaid and underpaid years are netted, and arrears are met from any earlier credit first.
- A year that's still open gives no difference. Its sales are billed at the new rates in the
  schedule, whose payment includes any installments that were already made.
- The know-how rate can't be above the patent's, or losing a patent could raise a royalty.
- Net sales can't be negative, so returns are taken off the sale that they belong to.
- Country codes are only compared with each other, so UK isn't GB, and EP isn't DE.
- A patent can't be restored. Remove the lapse if the restoration left no gap, and otherwise enter
  the rest of its term as another patent.
- Records are refused for an unknown field, a repeated id, a product that the license doesn't list,
  a change to an unknown patent or before its filing, a narrowing of a product that wasn't covered,
  a second grant or one after a lapse or revocation, or a billed royalty in an unpaid year.
