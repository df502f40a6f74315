Sales
Sale   Sold on     Covered by     Net sales      Gross  Deduction     Earned     Billed
26-Q1  2026-03-31  (know-how)  1,000,000.00  20,000.00       0.00  20,000.00  50,000.00
26-Q2  2026-06-30  (know-how)  1,000,000.00  20,000.00       0.00  20,000.00  50,000.00
26-Q3  2026-09-30  (know-how)  1,000,000.00  20,000.00       0.00  20,000.00
26-Q4  2026-12-31  (know-how)  1,000,000.00  20,000.00       0.00  20,000.00
27-Q1  2027-03-31  (know-how)  1,500,000.00  30,000.00       0.00  30,000.00
27-Q2  2027-06-30  (know-how)  1,500,000.00  30,000.00       0.00  30,000.00
27-Q3  2027-09-30  (know-how)  1,500,000.00  30,000.00       0.00  30,000.00
27-Q4  2027-12-31  (know-how)  1,500,000.00  30,000.00       0.00  30,000.00

By product and country, before minimums
Product  Made in  Sold in      Billed     Earned  Overbilled
probe    US       US       100,000.00  40,000.00   60,000.00

By year: no sales before 2026

Difference: none

Part-paid year
Year  Paid through  Paid so far  Owed so far
2026  2026-06-30     100,000.00    40,000.00

2026 so far: 60,000.00 overpaid

Payments to come
Period ends     Earned       Bill  Credit used     To pay  Paid so far     Excess  Credit left
2026-09-30   20,000.00       0.00         0.00       0.00   100,000.00       0.00         0.00
2026-12-31   20,000.00       0.00         0.00       0.00   100,000.00  10,000.00    10,000.00
2027-03-31   30,000.00  30,000.00         0.00  30,000.00    30,000.00       0.00    10,000.00
2027-06-30   30,000.00  30,000.00         0.00  30,000.00    60,000.00       0.00    10,000.00
2027-09-30   30,000.00  30,000.00         0.00  30,000.00    90,000.00       0.00    10,000.00
2027-12-31   30,000.00  30,000.00    10,000.00  20,000.00   120,000.00       0.00         0.00

Unused credit: 0.00
