Expected cost, apart from existing commitments
  New contracts        744,000,372,006.70
  Hourly rental                744,000.00
  This plan            744,001,116,006.70
  Unrounded optimum    744,000,744,006.70
  Gap                          372,000.00   0.00%
  Buying nothing     7,440,001,488,007.44
  Saving             6,696,000,372,000.74  90.00%
  The search stopped early. A cheaper whole-server plan may exist, within the gap.

Purchase calendar
  Start    End      Service  Contract    Servers             Upfront  Monthly               Total
  2027-01  2027-01  a        x         1,000,000  744,000,000,000.00     0.00  744,000,000,000.00
  2027-01  2027-01  b        x                10                6.70     0.00                6.70
  2027-01  2027-01  c        x                 1          372,000.00     0.00          372,000.00

Existing commitments
  None

Committed payments by fiscal year
  Year    Months                       Committed                 Cap        Left
  FY2027  2027-01 to 2027-12  744,000,372,006.70  744,000,744,000.67  371,993.97

Spending by fiscal year and scenario
  Year    Rental months       Scenario             Committed      Rental               Total     Budget  Left
  FY2027  2027-01 to 2027-01  base        744,000,372,006.70  744,000.00  744,001,116,006.70  no budget
  FY2027  2027-01 to 2027-01  (expected)  744,000,372,006.70  744,000.00  744,001,116,006.70

Committed payments by contract
  Year    Start    Service  Contract  Status            Payments
  FY2027  2027-01  a        x         new     744,000,000,000.00
  FY2027  2027-01  b        x         new                   6.70
  FY2027  2027-01  c        x         new             372,000.00

Expected idle capacity and rental, in server-hours
  Service  Month      Servers  Idle  Idle share  Rented      Rental
  a        2027-01  1,000,000     0       0.00%       0        0.00
  b        2027-01         10     0       0.00%       0        0.00
  c        2027-01          1     0       0.00%     744  744,000.00
  Total                           0       0.00%     744  744,000.00
