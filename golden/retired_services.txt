Expected cost, apart from existing commitments
  New contracts       4,800.00
  Hourly rental      10,735.20
  This plan          15,535.20
  Unrounded optimum  15,404.80
  Gap                   130.40   0.85%
  Buying nothing     17,594.40
  Saving              2,059.20  11.70%
  No whole-server plan is cheaper.

Purchase calendar
  Start    End      Service  Contract  Servers  Upfront  Monthly     Total
  2027-01  2027-12  web      1-year          3     0.00   300.00  3,600.00
  2027-02  2028-01  web      1-year          1     0.00   100.00  1,200.00

Existing commitments
  Start    End      Service  Contract   Servers  Upfront  Monthly     Total
  2026-03  2027-02  fax      old order        2     0.00   120.00  1,440.00

Committed payments by fiscal year
  Year    Months              Committed       Cap   Left
  FY2026  2026-01 to 2026-12   1,200.00    no cap
  FY2027  2027-01 to 2027-12   4,940.00  5,000.00  60.00
  FY2028  2028-01 to 2028-12     100.00    no cap

Spending by fiscal year and scenario
  Year    Rental months       Scenario    Committed     Rental      Total     Budget  Left
  FY2027  2027-01 to 2027-12  base         4,940.00  10,735.20  15,675.20  no budget
  FY2027  2027-01 to 2027-12  (expected)   4,940.00  10,735.20  15,675.20

Committed payments by contract
  Year    Start    Service  Contract   Status    Payments
  FY2026  2026-03  fax      old order  existing  1,200.00
  FY2027  2026-03  fax      old order  existing    240.00
  FY2027  2027-01  web      1-year     new       3,600.00
  FY2027  2027-02  web      1-year     new       1,100.00
  FY2028  2027-02  web      1-year     new         100.00

Expected idle capacity and rental, in server-hours
  Service  Month    Servers   Idle  Idle share  Rented     Rental
  web      2027-01        3      0       0.00%   5,208   1,041.60
  web      2027-02        4      0       0.00%   4,032     806.40
  web      2027-03        4      0       0.00%   4,464     892.80
  web      2027-04        4      0       0.00%   4,320     864.00
  web      2027-05        4      0       0.00%   4,464     892.80
  web      2027-06        4      0       0.00%   4,320     864.00
  web      2027-07        4      0       0.00%   4,464     892.80
  web      2027-08        4      0       0.00%   4,464     892.80
  web      2027-09        4      0       0.00%   4,320     864.00
  web      2027-10        4      0       0.00%   4,464     892.80
  web      2027-11        4      0       0.00%   4,320     864.00
  web      2027-12        4      0       0.00%   4,464     892.80
  fax      2027-01        2  1,488     100.00%       0       0.00
  fax      2027-02        2  1,344     100.00%       0       0.00
  mail     2027-01        0      0           -     744      74.40
  Total                      2,832       7.63%  54,048  10,735.20
