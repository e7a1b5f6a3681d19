Expected cost, apart from existing commitments
  New contracts      16,800.00
  Hourly rental           0.00
  This plan          16,800.00
  Unrounded optimum  16,771.08
  Gap                    28.92    0.17%
  Buying nothing      8,784.00
  Saving             -8,016.00  -91.26%
  No whole-server plan is cheaper.

Purchase calendar
  Start    End      Service  Contract  Servers  Upfront   Monthly      Total
  2027-10  2028-09  claims   1-year          7     0.00  1,400.00  16,800.00

Existing commitments
  None

Committed payments by fiscal year
  Year    Months              Committed     Cap  Left
  FY2028  2027-10 to 2028-09  16,800.00  no cap

Spending by fiscal year and scenario
  Year    Rental months       Scenario    Committed     Rental      Total     Budget   Left
  FY2028  2027-10 to 2028-09  usual       16,800.00       0.00  16,800.00  no budget
  FY2028  2027-10 to 2028-09  emergency   16,800.00  13,176.00  29,976.00  30,000.00  24.00
  FY2028  2027-10 to 2028-09  (expected)  16,800.00       0.00  16,800.00

Committed payments by contract
  Year    Start    Service  Contract  Status   Payments
  FY2028  2027-10  claims   1-year    new     16,800.00

Expected idle capacity and rental, in server-hours
  Service  Month    Servers    Idle  Idle share  Rented  Rental
  claims   2027-10        7   3,720      71.43%       0    0.00
  claims   2027-11        7   3,600      71.43%       0    0.00
  claims   2027-12        7   3,720      71.43%       0    0.00
  claims   2028-01        7   3,720      71.43%       0    0.00
  claims   2028-02        7   3,480      71.43%       0    0.00
  claims   2028-03        7   3,720      71.43%       0    0.00
  claims   2028-04        7   3,600      71.43%       0    0.00
  claims   2028-05        7   3,720      71.43%       0    0.00
  claims   2028-06        7   3,600      71.43%       0    0.00
  claims   2028-07        7   3,720      71.43%       0    0.00
  claims   2028-08        7   3,720      71.43%       0    0.00
  claims   2028-09        7   3,600      71.43%       0    0.00
  Total                      43,920      71.43%       0    0.00
