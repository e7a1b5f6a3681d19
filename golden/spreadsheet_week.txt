Expected cost, apart from existing commitments
  New contracts      480.00
  Hourly rental      198.00
  This plan          678.00
  Unrounded optimum  678.00
  Gap                  0.00  0.00%
  Buying nothing     750.00
  Saving              72.00  9.60%
  No whole-server plan is cheaper.

Purchase calendar
  Start    End      Service      Contract  Servers  Upfront  Monthly   Total
  2028-02  2028-02  tax, online  month           4     0.00   480.00  480.00

Existing commitments
  None

Committed payments by fiscal year
  Year    Months              Committed     Cap  Left
  FY2028  2027-04 to 2028-03     480.00  no cap

Spending by fiscal year and scenario
  Year    Rental months       Scenario    Committed  Rental   Total     Budget  Left
  FY2028  2028-02 to 2028-02  s              480.00  198.00  678.00  no budget
  FY2028  2028-02 to 2028-02  (expected)     480.00  198.00  678.00

Committed payments by contract
  Year    Start    Service      Contract  Status  Payments
  FY2028  2028-02  tax, online  month     new       480.00

Expected idle capacity and rental, in server-hours
  Service      Month    Servers  Idle  Idle share  Rented  Rental
  tax, online  2028-02        4   576      20.69%     792  198.00
  Total                           576      20.69%     792  198.00
