Sales
Sale         Sold on     Covered by     Net sales       Gross  Deduction      Earned     Billed
24-1         2024-06-30  US-1        1,000,000.00   50,000.00       0.00   50,000.00  50,000.00
24-2         2024-06-30  JP-1          200,000.00    8,000.00       0.00    8,000.00   3,000.00
25-1         2025-06-30  US-2          900,000.00   45,000.00  18,000.00   27,000.00  27,000.00
25-2         2025-06-30  (know-how)    800,000.00   16,000.00   8,000.00    8,000.00  30,000.00
26-1         2026-06-30  (know-how)  1,200,000.00   24,000.00       0.00   24,000.00  60,000.00
26-2         2026-06-30  US-2          500,000.00   20,000.00       0.00   20,000.00  20,000.00
forecast-27  2027-06-30  US-2        2,000,000.00   80,000.00       0.00   80,000.00
forecast-28  2028-06-30  (know-how)  2,500,000.00   50,000.00       0.00   50,000.00
forecast-29  2029-06-30  US-2        2,500,000.00  100,000.00       0.00  100,000.00

By product and country, before minimums
Product  Made in  Sold in     Billed     Earned  Overbilled
probe    MX       DE       30,000.00   8,000.00   22,000.00
probe    US       DE       50,000.00  50,000.00        0.00
probe    US       US       87,000.00  51,000.00   36,000.00
sensor   MX       JP        3,000.00   8,000.00   -5,000.00
sensor   US       US       20,000.00  20,000.00        0.00

By year
Year     Billed     Earned    Minimum       Paid        Due   Overpaid
2024  53,000.00  58,000.00  40,000.00  53,000.00  58,000.00  -5,000.00
2025  57,000.00  35,000.00  40,000.00  57,000.00  40,000.00  17,000.00
2026  80,000.00  44,000.00  60,000.00  80,000.00  60,000.00  20,000.00

Difference: 32,000.00 overpaid
Credit to the manufacturer: 32,000.00

Using the credit
Year      Earned    Minimum  Credit used     To pay  Credit left
2027   80,000.00  60,000.00    20,000.00  60,000.00    12,000.00
2028   50,000.00  60,000.00         0.00  60,000.00    12,000.00
2029  100,000.00  60,000.00    12,000.00  88,000.00         0.00

Unused credit: 0.00
