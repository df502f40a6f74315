# Reviews

## 2027-01-09, at 4f6e967

**No bug found.**

### What was tried
- 8,000 generated licenses through the built command, against a new model in exact fractions that
  follows NOTES.md. They mixed both shares, every patent term, same-day events, month ends, `billed`
  amounts, minimums and part-paid years. Every royalty, difference and payment agreed. Settling each
  one that had a schedule, and paying some of it, left the remaining payments the same.
- About 120 odd or broken files: extra decimals, exponents, the largest amounts, nulls, repeated and
  misspelled names, bad dates, control characters in an id, other encodings, a file cut short or
  doubled, and a statement fed back in. Each was read as written, or refused with a message.
- A caller in another project, which varied the know-how share, and wrote records and statements to
  JSON and read them back unchanged.
- Size: 1,000,000 sales under 20 patents take 4 s, and 20,000 sales under 5,000 patents take 2 s.
  Long product lists are slower. 200,000 sales under 200 lapsed patents take 1 s if each patent
  lists 20 products, 18 s with 2,000, and 46 s with 5,000.

### For the owner to decide
Each of these follows NOTES.md, but could cost money with no warning. The questions that the owner
has already settled, such as a lapse after the expiry, behave as noted and aren't repeated here.

The first three belong with NOTES.md's open question, and use its example: 5% under a patent and 2%
for know-how, both with a floor of 1%, `deductible_percent` 50 and `know_how_deductible_percent` 0.
There's one US sale of 1,000,000 on 2026-06-30, with 80,000 paid to others, and `paid_through` is
2026. By the ticket, that sale bears 20,000 at the know-how rate.

1. **Should a product that no patent ever covered get the larger deduction?** An application lists
   products p and q, and its history narrows it to exclude p on 2017-01-01. It's granted on
   2026-01-01, as a change. The sale of p is at the know-how rate before and after, yet it goes from
   20,000 to 10,000, so a grant for q alone gives a credit of 10,000 on p. With the same patent
   entered as listing only q, there's no difference. This looks wrong, and isn't called a bug only
   because the proved rule that no added loss raises a royalty requires it. That rule counts the
   narrowing of an application as a loss.
2. **Should a patent that fell years ago still override a share of 0?** With a lapse on 2019-01-01
   in the history and no changes, the sale bears 10,000, and such sales do until the day that the
   patent would have expired. If the dead patent isn't entered, it bears 20,000. If the office
   enters the 20,000 that it really billed, the statement gives a credit of 10,000 though nothing
   has changed. Neither the report nor the JSON marks such a sale.
3. **May an expiry raise a royalty, or a grant lower one?** The sale bears 10,000 under a patent,
   and 20,000 once that has expired. A late grant that covers it gives a credit of 10,000.

The rest use the ticket's first case with the share left out, where the sale was billed 44,000 and
earns 14,000 after a lapse.

4. **Should `paid_so_far` be required once a mid-year statement is settled?** Make the license
   quarterly and `paid_through` 2026-06-30. If the lapse is moved into the history and `paid_so_far`
   is forgotten, the 30,000 that was overpaid disappears. The reverse slip at a year's end, setting
   `earlier_credit` but leaving the lapse in `changes`, doubles the credit to 60,000.
5. **Should these likely slips be refused?** Each gives "Difference: none" in place of 30,000
   overpaid: the lapse entered in both the history and `changes`, a patent that lapses with no
   grant entered, and a `paid_through` of 26. A patent in EP, with the sale in DE, is also accepted
   and covers nothing.
6. **Should an excess be set against arrears?** Take a quarterly license with back royalties, a
   grant on 2026-07-01 in place of the lapse, and a second such sale in 2025. With `paid_through`
   2026-06-30 and `paid_so_far` 100,000, the manufacturer owes 30,000 while 56,000 goes unused.

## 2027-01-09, a second review, at 779dba8

**No bug found.** This looked where the review above didn't.

### What was tried
- 3,000 generated licenses, each followed through four years by README.md's "After a payment", with
  news of its patents arriving late and out of order. The cash and arrears, less the credit left,
  always came to what the license would have cost had everything been known from the start. No
  year's cash fell below its minimum.
- The printed report. In those 21,000 statements, its amounts matched the JSON's. Wide and accented
  ids line up, and a line break in an id can't forge a line of the report.
- 2,000 more licenses gave the same summary with their lists shuffled, and with every patent
  doubled. Without the newer terms, they gave the same report as builds from before the know-how
  share and from before periods. A caller read back a statement that the oldest build wrote.
- About 40 odd forms of `paid_through`, a status and a reach, and the command with links, a folder,
  odd file names, a slow pipe, closed streams and wrong options. Each was read as written or refused.
- Size: 3,000,000 sales take 6 s and 2 GB, or 11 s and 4.5 GB with `--json`. 20,000 patents with a
  change each, or sales in years 1 and 9999, take under a second. Long product lists are slow even
  with few patents: 200,000 sales under 3 patents of 100,000 products each take 51 s.

### For the owner to decide
The six questions above are still open. These also follow NOTES.md, but could cost money with no
warning. Each starts from the ticket's first case with the share left out, where the sale was billed
44,000 and earns 14,000 after a lapse, for a credit of 30,000.

7. **Should restoring a patent take back its credit?** Settle that statement, and then let the
   patent be restored with no gap. NOTES.md says to remove the lapse. That gives "Difference: none",
   and the manufacturer keeps the 30,000, though the sale earns 44,000 again. The credit is taken
   back only if the office also enters `billed` as 14,000, and nothing tells it to.
8. **How should a restoration with a gap be entered?** NOTES.md says to enter the rest of the term
   as another patent. Give the license back royalties, and enter that patent with the real filing
   date and a grant on 2026-10-01, as a change. It covers the gap too, so the credit of 30,000
   disappears. The credit stays if `filed_on` is the day of the restoration, which NOTES.md doesn't
   say.
9. **Should a sale that's reported late count as paid for?** Add a second such sale in 2026, which
   was never billed. The credit doubles to 60,000, where it should fall to 16,000. If it's added
   after settling, there's no difference, and its 14,000 is never collected. Entering `billed` as 0
   gives the right answer, but README.md doesn't say that a late sale needs it.
10. **Should a lapse after a revocation be refused?** Let a lapse reach back 12 months, and a
    revocation not at all. In place of the lapse, revoke the patent on 2026-08-01, which rightly
    gives no difference. Adding a lapse on 2026-10-01, as when the dead patent's fee goes unpaid,
    gives a credit of 30,000. This is like the lapse after an expiry, but NOTES.md warns only of that.
11. **Should the schedule show a minimum that's due in a year with no sales yet?** Make the license
    quarterly, with a minimum of 10,000 from 2027 that's due at the first payment. The report says
    "Payments to come: no sales", though 10,000 is due on 2027-03-31. The bill appears once any sale
    is entered for 2027, even one of 0.
