Expected cost, apart from existing commitments
  New contracts        300.00
  Hourly rental        817.20
  This plan          1,117.20
  Unrounded optimum  1,117.20
  Gap                    0.00  0.00%
  Buying nothing     1,210.80
  Saving                93.60  7.73%
  No whole-server plan is cheaper.

Purchase calendar
  Start    End      Service  Contract  Servers  Upfront  Monthly   Total
  2027-01  2027-03  a        q               1     0.00   100.00  300.00

Existing commitments
  Start    End      Service  Contract  Servers  Upfront  Monthly  Total
  2026-03  2027-02  a        donated         1     0.00     0.00   0.00

Committed payments by fiscal year
  Year    Months              Committed       Cap      Left
  FY2026  2026-01 to 2026-12       0.00    no cap
  FY2027  2027-01 to 2027-12     300.00  5,000.00  4,700.00

Spending by fiscal year and scenario
  Year    Rental months       Scenario    Committed  Rental     Total     Budget  Left
  FY2027  2027-01 to 2027-03  s              300.00  817.20  1,117.20  no budget
  FY2027  2027-01 to 2027-03  (expected)     300.00  817.20  1,117.20

Committed payments by contract
  Year    Start    Service  Contract  Status  Payments
  FY2027  2027-01  a        q         new       300.00

Expected idle capacity and rental, in server-hours
  Service  Month    Servers  Idle  Idle share  Rented  Rental
  a        2027-01        2   384      25.81%     920  184.00
  a        2027-02        2     0       0.00%   1,372  274.40
  a        2027-03        1     0       0.00%   1,794  358.80
  Total                       384      10.74%   4,086  817.20
