Expected cost, apart from existing commitments and renewals
  New contracts      300.00
  Hourly rental      218.40
  This plan          518.40
  Unrounded optimum  518.40
  Gap                  0.00   0.00%
  Buying nothing     655.20
  Saving             136.80  20.88%
  No whole-server plan is cheaper.

Purchase calendar
  Start    End      Service  Contract  Servers  Upfront  Monthly   Total
  2027-09  2027-11  portal   quarter         1   300.00     0.00  300.00

Existing commitments
  Start    End      Service  Contract   Servers  Upfront  Monthly     Total
  2026-09  2027-08  portal   yearly           2     0.00   140.00  1,680.00
  2027-06  2027-11  portal   ends last        1     0.00    75.00    450.00
  2027-08  2027-08  mail     monthly          1     0.00    50.00     50.00
  2027-09  2027-10  mail     signed           1    99.99     0.00     99.99

Renewals
  Start    End      Service  Contract  Servers  Upfront  Monthly     Total
  2027-09  2028-08  portal   yearly          2     0.00   140.00  1,680.00
  2027-09  2027-09  mail     monthly         1     0.00    50.00     50.00
  2027-10  2027-10  mail     monthly         1     0.00    50.00     50.00
  2027-11  2027-11  mail     monthly         1     0.00    50.00     50.00
  2027-11  2027-12  mail     signed          1    99.99     0.00     99.99

Committed payments by fiscal year
  Year    Months              Committed     Cap  Left
  FY2026  2025-10 to 2026-09     140.00  no cap
  FY2027  2026-10 to 2027-09   2,479.99  no cap
  FY2028  2027-10 to 2028-09   1,889.99  no cap

Spending by fiscal year and scenario
  Year    Rental months       Scenario    Committed  Rental     Total     Budget  Left
  FY2027  2027-09 to 2027-09  base         2,479.99   72.00  2,551.99  no budget
  FY2027  2027-09 to 2027-09  (expected)   2,479.99   72.00  2,551.99
  FY2028  2027-10 to 2027-11  base         1,889.99  146.40  2,036.39  no budget
  FY2028  2027-10 to 2027-11  (expected)   1,889.99  146.40  2,036.39

Committed payments by contract
  Year    Start    Service  Contract   Status    Payments
  FY2026  2026-09  portal   yearly     existing    140.00
  FY2027  2026-09  portal   yearly     existing  1,540.00
  FY2027  2027-06  portal   ends last  existing    300.00
  FY2027  2027-08  mail     monthly    existing     50.00
  FY2027  2027-09  mail     signed     existing     99.99
  FY2027  2027-09  portal   yearly     renewal     140.00
  FY2027  2027-09  mail     monthly    renewal      50.00
  FY2027  2027-09  portal   quarter    new         300.00
  FY2028  2027-06  portal   ends last  existing    150.00
  FY2028  2027-09  portal   yearly     renewal   1,540.00
  FY2028  2027-10  mail     monthly    renewal      50.00
  FY2028  2027-11  mail     monthly    renewal      50.00
  FY2028  2027-11  mail     signed     renewal      99.99

Expected idle capacity and rental, in server-hours
  Service  Month    Servers  Idle  Idle share  Rented  Rental
  portal   2027-09        4     0       0.00%       0    0.00
  portal   2027-10        4     0       0.00%       0    0.00
  portal   2027-11        4     0       0.00%       0    0.00
  mail     2027-09        2     0       0.00%     720   72.00
  mail     2027-10        2     0       0.00%     744   74.40
  mail     2027-11        2     0       0.00%     720   72.00
  Total                         0       0.00%   2,184  218.40
