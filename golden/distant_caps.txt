Expected cost, apart from existing commitments
  New contracts       6,000.00
  Hourly rental       9,043.20
  This plan          15,043.20
  Unrounded optimum  15,011.40
  Gap                    31.80   0.21%
  Buying nothing     17,520.00
  Saving              2,476.80  14.14%
  No whole-server plan is cheaper.

Purchase calendar
  Start    End      Service  Contract  Servers  Upfront  Monthly     Total
  2027-01  2027-12  web      1-year          4     0.00   400.00  4,800.00
  2027-03  2028-02  web      1-year          1     0.00   100.00  1,200.00

Existing commitments
  None

Committed payments by fiscal year
  Year    Months              Committed       Cap    Left
  FY1977  1976-04 to 1977-03       0.00      0.00    0.00
  FY2027  2026-04 to 2027-03   1,300.00  1,300.00    0.00
  FY2028  2027-04 to 2028-03   4,700.00  5,000.00  300.00
  FY2078  2077-04 to 2078-03       0.00      0.00    0.00

Spending by fiscal year and scenario
  Year    Rental months       Scenario    Committed    Rental      Total     Budget  Left
  FY2027  2027-01 to 2027-03  base         1,300.00  2,443.20   3,743.20  no budget
  FY2027  2027-01 to 2027-03  (expected)   1,300.00  2,443.20   3,743.20
  FY2028  2027-04 to 2027-12  base         4,700.00  6,600.00  11,300.00  no budget
  FY2028  2027-04 to 2027-12  (expected)   4,700.00  6,600.00  11,300.00

Committed payments by contract
  Year    Start    Service  Contract  Status  Payments
  FY2027  2027-01  web      1-year    new     1,200.00
  FY2027  2027-03  web      1-year    new       100.00
  FY2028  2027-01  web      1-year    new     3,600.00
  FY2028  2027-03  web      1-year    new     1,100.00

Expected idle capacity and rental, in server-hours
  Service  Month    Servers  Idle  Idle share  Rented    Rental
  web      2027-01        4     0       0.00%   4,464    892.80
  web      2027-02        4     0       0.00%   4,032    806.40
  web      2027-03        5     0       0.00%   3,720    744.00
  web      2027-04        5     0       0.00%   3,600    720.00
  web      2027-05        5     0       0.00%   3,720    744.00
  web      2027-06        5     0       0.00%   3,600    720.00
  web      2027-07        5     0       0.00%   3,720    744.00
  web      2027-08        5     0       0.00%   3,720    744.00
  web      2027-09        5     0       0.00%   3,600    720.00
  web      2027-10        5     0       0.00%   3,720    744.00
  web      2027-11        5     0       0.00%   3,600    720.00
  web      2027-12        5     0       0.00%   3,720    744.00
  Total                         0       0.00%  45,216  9,043.20
