Expected cost, apart from existing commitments and renewals
  New contracts      300.00
  Hourly rental      218.40
  This plan          518.40
  Unrounded optimum  518.40
  Gap                  0.00   0.00%
  Buying nothing     655.20
  Saving             136.80  20.88%
  No whole-server plan is cheaper.

Purchase calendar
  Start    End      Service  Contract  Servers  Upfront  Monthly   Total
  2027-09  2027-11  portal   quarter         1   300.00     0.00  300.00

Existing commitments
  Start    End      Service  Contract   Servers  Upfront  Monthly     Total
  2026-09  2027-08  portal   yearly           2     0.00   140.00  1,680.00
  2027-06  2027-11  portal   ends last        1     0.00    75.00    450.00
  2027-08  2027-08  mail     monthly          1     0.00    50.00     50.00
  2027-09  2027-10  mail     signed           1    99.99     0.00     99.99

Renewals
  Start    End      Service  Contract   Servers  Upfront  Monthly     Total
  2027-09  2028-08  portal   yearly           2     0.00   140.00  1,680.00
  2027-09  2027-09  mail     monthly          1     0.00    50.00     50.00
  2027-10  2027-10  mail     monthly          1     0.00    50.00     50.00
  2027-11  2027-11  mail     monthly          1     0.00    50.00     50.00
  2027-11  2027-12  mail     signed           1    99.99     0.00     99.99
  2027-12  2028-05  portal   ends last        1     0.00    75.00    450.00
  2027-12  2027-12  mail     monthly          1     0.00    50.00     50.00
  2028-01  2028-01  mail     monthly          1     0.00    50.00     50.00
  2028-01  2028-02  mail     signed           1    99.99     0.00     99.99
  2028-02  2028-02  mail     monthly          1     0.00    50.00     50.00
  2028-03  2028-03  mail     monthly          1     0.00    50.00     50.00
  2028-03  2028-04  mail     signed           1    99.99     0.00     99.99
  2028-04  2028-04  mail     monthly          1     0.00    50.00     50.00
  2028-05  2028-05  mail     monthly          1     0.00    50.00     50.00
  2028-05  2028-06  mail     signed           1    99.99     0.00     99.99
  2028-06  2028-11  portal   ends last        1     0.00    75.00    450.00
  2028-06  2028-06  mail     monthly          1     0.00    50.00     50.00
  2028-07  2028-07  mail     monthly          1     0.00    50.00     50.00
  2028-07  2028-08  mail     signed           1    99.99     0.00     99.99
  2028-08  2028-08  mail     monthly          1     0.00    50.00     50.00
  2028-09  2029-08  portal   yearly           2     0.00   140.00  1,680.00
  2028-09  2028-09  mail     monthly          1     0.00    50.00     50.00
  2028-09  2028-10  mail     signed           1    99.99     0.00     99.99

Committed payments by fiscal year
  Year    Months              Committed     Cap  Left
  FY2026  2025-10 to 2026-09     140.00  no cap
  FY2027  2026-10 to 2027-09   2,479.99  no cap
  FY2028  2027-10 to 2028-09   3,779.94  no cap
  FY2029  2028-10 to 2029-09   1,690.00  no cap

Spending by fiscal year and scenario
  Year    Rental months       Scenario    Committed  Rental     Total     Budget  Left
  FY2027  2027-09 to 2027-09  base         2,479.99   72.00  2,551.99  no budget
  FY2027  2027-09 to 2027-09  (expected)   2,479.99   72.00  2,551.99
  FY2028  2027-10 to 2027-11  base         3,779.94  146.40  3,926.34  no budget
  FY2028  2027-10 to 2027-11  (expected)   3,779.94  146.40  3,926.34

Committed payments by contract
  Year    Start    Service  Contract   Status    Payments
  FY2026  2026-09  portal   yearly     existing    140.00
  FY2027  2026-09  portal   yearly     existing  1,540.00
  FY2027  2027-06  portal   ends last  existing    300.00
  FY2027  2027-08  mail     monthly    existing     50.00
  FY2027  2027-09  mail     signed     existing     99.99
  FY2027  2027-09  portal   yearly     renewal     140.00
  FY2027  2027-09  mail     monthly    renewal      50.00
  FY2027  2027-09  portal   quarter    new         300.00
  FY2028  2027-06  portal   ends last  existing    150.00
  FY2028  2027-09  portal   yearly     renewal   1,540.00
  FY2028  2027-10  mail     monthly    renewal      50.00
  FY2028  2027-11  mail     monthly    renewal      50.00
  FY2028  2027-11  mail     signed     renewal      99.99
  FY2028  2027-12  portal   ends last  renewal     450.00
  FY2028  2027-12  mail     monthly    renewal      50.00
  FY2028  2028-01  mail     monthly    renewal      50.00
  FY2028  2028-01  mail     signed     renewal      99.99
  FY2028  2028-02  mail     monthly    renewal      50.00
  FY2028  2028-03  mail     monthly    renewal      50.00
  FY2028  2028-03  mail     signed     renewal      99.99
  FY2028  2028-04  mail     monthly    renewal      50.00
  FY2028  2028-05  mail     monthly    renewal      50.00
  FY2028  2028-05  mail     signed     renewal      99.99
  FY2028  2028-06  portal   ends last  renewal     300.00
  FY2028  2028-06  mail     monthly    renewal      50.00
  FY2028  2028-07  mail     monthly    renewal      50.00
  FY2028  2028-07  mail     signed     renewal      99.99
  FY2028  2028-08  mail     monthly    renewal      50.00
  FY2028  2028-09  portal   yearly     renewal     140.00
  FY2028  2028-09  mail     monthly    renewal      50.00
  FY2028  2028-09  mail     signed     renewal      99.99
  FY2029  2028-06  portal   ends last  renewal     150.00
  FY2029  2028-09  portal   yearly     renewal   1,540.00

Expected idle capacity and rental, in server-hours
  Service  Month    Servers  Idle  Idle share  Rented  Rental
  portal   2027-09        4     0       0.00%       0    0.00
  portal   2027-10        4     0       0.00%       0    0.00
  portal   2027-11        4     0       0.00%       0    0.00
  mail     2027-09        2     0       0.00%     720   72.00
  mail     2027-10        2     0       0.00%     744   74.40
  mail     2027-11        2     0       0.00%     720   72.00
  Total                         0       0.00%   2,184  218.40
