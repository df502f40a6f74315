# Reviews

## 2027-01-09, at 4f6e967

**No bug found.**

### What was tried
- 8,000 generated licenses through the built command, against a new model in exact fractions that
  follows NOTES.md. They mixed both shares, every patent term, same-day events, month ends, `billed`
  amounts, minimums and part-paid years. Every royalty, difference and payment agreed. Settling each
  one that had a schedule, and paying some of it, left the remaining payments the same.
- About 120 odd or broken files: extra decimals, exponents, the largest amounts, nulls, repeated and
  misspelled names, bad dates, control characters in an id, other encodings, a file cut short or
  doubled, and a statement fed back in. Each was read as written, or refused with a message.
- A caller in another project, which varied the know-how share, and wrote records and statements to
  JSON and read them back unchanged.
- Size: 1,000,000 sales under 20 patents take 4 s, and 20,000 sales under 5,000 patents take 2 s.
  Long product lists are slower. 200,000 sales under 200 lapsed patents take 1 s if each patent
  lists 20 products, 18 s with 2,000, and 46 s with 5,000.

### For the owner to decide
Each of these follows NOTES.md, but could cost money with no warning. The questions that the owner
has already settled, such as a lapse after the expiry, behave as noted and aren't repeated here.

The first three belong with NOTES.md's open question, and use its example: 5% under a patent and 2%
for know-how, both with a floor of 1%, `deductible_percent` 50 and `know_how_deductible_percent` 0.
There's one US sale of 1,000,000 on 2026-06-30, with 80,000 paid to others, and `paid_through` is
2026. By the ticket, that sale bears 20,000 at the know-how rate.

1. **Should a product that no patent ever covered get the larger deduction?** An application lists
   products p and q, and its history narrows it to exclude p on 2017-01-01. It's granted on
   2026-01-01, as a change. The sale of p is at the know-how rate before and after, yet it goes from
   20,000 to 10,000, so a grant for q alone gives a credit of 10,000 on p. With the same patent
   entered as listing only q, there's no difference. This looks wrong, and isn't called a bug only
   because the proved rule that no added loss raises a royalty requires it. That rule counts the
   narrowing of an application as a loss.
2. **Should a patent that fell years ago still override a share of 0?** With a lapse on 2019-01-01
   in the history and no changes, the sale bears 10,000, and such sales do until the day that the
   patent would have expired. If the dead patent isn't entered, it bears 20,000. If the office
   enters the 20,000 that it really billed, the statement gives a credit of 10,000 though nothing
   has changed. Neither the report nor the JSON marks such a sale.
3. **May an expiry raise a royalty, or a grant lower one?** The sale bears 10,000 under a patent,
   and 20,000 once that has expired. A late grant that covers it gives a credit of 10,000.

The rest use the ticket's first case with the share left out, where the sale was billed 44,000 and
earns 14,000 after a lapse.

4. **Should `paid_so_far` be required once a mid-year statement is settled?** Make the license
   quarterly and `paid_through` 2026-06-30. If the lapse is moved into the history and `paid_so_far`
   is forgotten, the 30,000 that was overpaid disappears. The reverse slip at a year's end, setting
   `earlier_credit` but leaving the lapse in `changes`, doubles the credit to 60,000.
5. **Should these likely slips be refused?** Each gives "Difference: none" in place of 30,000
   overpaid: the lapse entered in both the history and `changes`, a patent that lapses with no
   grant entered, and a `paid_through` of 26. A patent in EP, with the sale in DE, is also accepted
   and covers nothing.
6. **Should an excess be set against arrears?** Take a quarterly license with back royalties, a
   grant on 2026-07-01 in place of the lapse, and a second such sale in 2025. With `paid_through`
   2026-06-30 and `paid_so_far` 100,000, the manufacturer owes 30,000 while 56,000 goes unused.
