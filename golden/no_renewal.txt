Expected cost, apart from existing commitments
  New contracts        0.00
  Hourly rental      292.80
  This plan          292.80
  Unrounded optimum  292.80
  Gap                  0.00  0.00%
  Buying nothing     292.80
  Saving               0.00  0.00%
  No whole-server plan is cheaper.

Purchase calendar
  None

Existing commitments
  Start    End      Service  Contract   Servers  Upfront  Monthly     Total
  2025-01  2025-03  portal   long gone        1     0.00    75.00    225.00
  2026-09  2027-08  portal   lapses           1     0.00    75.00    900.00
  2026-11  2028-09  portal   ends last        2     0.00   140.00  3,220.00

Committed payments by fiscal year
  Year    Months              Committed     Cap  Left
  FY2025  2024-10 to 2025-09     225.00  no cap
  FY2026  2025-10 to 2026-09      75.00  no cap
  FY2027  2026-10 to 2027-09   2,365.00  no cap
  FY2028  2027-10 to 2028-09   1,680.00  no cap

Spending by fiscal year and scenario
  Year    Rental months       Scenario    Committed  Rental     Total     Budget  Left
  FY2027  2027-08 to 2027-09  base         2,365.00  144.00  2,509.00  no budget
  FY2027  2027-08 to 2027-09  (expected)   2,365.00  144.00  2,509.00
  FY2028  2027-10 to 2027-10  base         1,680.00  148.80  1,828.80  no budget
  FY2028  2027-10 to 2027-10  (expected)   1,680.00  148.80  1,828.80

Committed payments by contract
  Year    Start    Service  Contract   Status    Payments
  FY2025  2025-01  portal   long gone  existing    225.00
  FY2026  2026-09  portal   lapses     existing     75.00
  FY2027  2026-09  portal   lapses     existing    825.00
  FY2027  2026-11  portal   ends last  existing  1,540.00
  FY2028  2026-11  portal   ends last  existing  1,680.00

Expected idle capacity and rental, in server-hours
  Service  Month    Servers  Idle  Idle share  Rented  Rental
  portal   2027-08        3     0       0.00%       0    0.00
  portal   2027-09        2     0       0.00%     720  144.00
  portal   2027-10        2     0       0.00%     744  148.80
  Total                         0       0.00%   1,464  292.80
