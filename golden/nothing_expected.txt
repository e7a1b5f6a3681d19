Expected cost, apart from existing commitments
  New contracts       450.00
  Hourly rental         0.00
  This plan           450.00
  Unrounded optimum   314.29
  Gap                 135.71  43.18%
  Buying nothing        0.00
  Saving             -450.00       -
  No whole-server plan is cheaper.

Purchase calendar
  Start    End      Service  Contract  Servers  Upfront  Monthly   Total
  2027-04  2027-04  alerts   month           3     0.00   450.00  450.00

Existing commitments
  None

Committed payments by fiscal year
  Year    Months              Committed     Cap  Left
  FY2028  2027-04 to 2028-03     450.00  no cap

Spending by fiscal year and scenario
  Year    Rental months       Scenario    Committed  Rental   Total    Budget    Left
  FY2028  2027-04 to 2027-04  calm           450.00    0.00  450.00  1,000.00  550.00
  FY2028  2027-04 to 2027-04  flood          450.00  360.00  810.00  1,000.00  190.00
  FY2028  2027-04 to 2027-04  (expected)     450.00    0.00  450.00

Committed payments by contract
  Year    Start    Service  Contract  Status  Payments
  FY2028  2027-04  alerts   month     new       450.00

Expected idle capacity and rental, in server-hours
  Service  Month    Servers   Idle  Idle share  Rented  Rental
  alerts   2027-04        3  2,160     100.00%       0    0.00
  Total                      2,160     100.00%       0    0.00
