Expected cost, apart from existing commitments
  New contracts      0.00
  Hourly rental      0.00
  This plan          0.00
  Unrounded optimum  0.00
  Gap                0.00  -
  Buying nothing     0.00
  Saving             0.00  -
  No whole-server plan is cheaper.

Purchase calendar
  None

Existing commitments
  None

Committed payments by fiscal year
  None

Spending by fiscal year and scenario
  Year    Rental months       Scenario    Committed  Rental  Total     Budget  Left
  FY2027  2027-04 to 2027-04  s                0.00    0.00   0.00  no budget
  FY2027  2027-04 to 2027-04  (expected)       0.00    0.00   0.00

Committed payments by contract
  None

Expected idle capacity and rental, in server-hours
  None
