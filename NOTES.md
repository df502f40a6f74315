# Notes

## Open questions
SPEC.md is silent on these. Each is followed by what the program does today.

- **What is the difference measured from?** From what the sales would have been billed before the
  later changes, with each year's minimum. A sale can give the royalty that was really billed.
- **Is a sale "earlier" than a loss, or than the news of it?** Than the loss. A lapse that's noticed
  two years late reprices those two years under any license.
- **Does a late grant raise the rate on earlier sales?** Only if the license says so.
- **Does the annual minimum outlive the patents?** Yes, until the license's own list lowers it.
- **Which year is "annual"?** The calendar year.
- **What becomes of credit that later years can't absorb?** It's reported as unused. It's never
  paid out, never expires and earns no interest.

## Rules that must always hold
1. A sale bears one royalty, however many patents cover it.
2. A sale bears the patent rate only while a patent covers that product where it was made or sold.
   Otherwise it bears the know-how rate.
3. Deductions never push the rate below the contract's floor.
4. A patent's loss affects earlier sales only if the license says so.
5. Losing a patent never raises a royalty.
6. Credits never reduce a payment below the annual minimum.
7. No credit is lost, and none is used twice.
