Expected cost, apart from existing commitments
  New contracts        860.00
  Hourly rental          0.00
  This plan            860.00
  Unrounded optimum    475.00
  Gap                  385.00  81.05%
  Buying nothing     4,392.00
  Saving             3,532.00  80.42%
  No whole-server plan is cheaper.

Purchase calendar
  Start    End      Service  Contract  Servers  Upfront  Monthly   Total
  2027-11  2028-01  web      monthly         2     0.00    20.00   60.00
  2027-11  2029-01  web      prepaid         1   800.00     0.00  800.00

Existing commitments
  None

Committed payments by fiscal year
  Year    Months              Committed     Cap  Left
  FY2027  2027-01 to 2027-12     840.00  no cap
  FY2028  2028-01 to 2028-12      20.00   25.00  5.00
  FY2029  2029-01 to 2029-12       0.00  no cap

Spending by fiscal year and scenario
  Year    Rental months       Scenario    Committed  Rental   Total     Budget  Left
  FY2027  2027-11 to 2027-12  s              840.00    0.00  840.00  no budget
  FY2027  2027-11 to 2027-12  (expected)     840.00    0.00  840.00

Committed payments by contract
  Year    Start    Service  Contract  Status  Payments
  FY2027  2027-11  web      monthly   new        40.00
  FY2027  2027-11  web      prepaid   new       800.00
  FY2028  2027-11  web      monthly   new        20.00

Expected idle capacity and rental, in server-hours
  Service  Month    Servers  Idle  Idle share  Rented  Rental
  web      2027-11        3     0       0.00%       0    0.00
  web      2027-12        3     0       0.00%       0    0.00
  Total                         0       0.00%       0    0.00
