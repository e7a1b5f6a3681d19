Expected cost, apart from existing commitments
  New contracts      11,659.56
  Hourly rental       5,285.79
  This plan          16,945.35
  Unrounded optimum  16,884.81
  Gap                    60.54   0.36%
  Buying nothing     23,176.84
  Saving              6,231.49  26.89%
  No whole-server plan is cheaper.

Purchase calendar
  Start    End      Service  Contract  Servers  Upfront  Monthly      Total
  2027-07  2028-06  portal   1-year         11     0.00   971.63  11,659.56

Existing commitments
  None

Committed payments by fiscal year
  Year    Months              Committed       Cap      Left
  FY2027  2027-01 to 2027-12   5,829.78  9,000.00  3,170.22
  FY2028  2028-01 to 2028-12   5,829.78    no cap

Spending by fiscal year and scenario
  Year    Rental months       Scenario    Committed    Rental      Total     Budget      Left
  FY2027  2027-07 to 2027-12  steady       5,829.78    707.67   6,537.45  11,244.17  4,706.72
  FY2027  2027-07 to 2027-12  growth       5,829.78  5,095.19  10,924.97  11,244.17    319.20
  FY2027  2027-07 to 2027-12  (expected)   5,829.78  2,023.92   7,853.70
  FY2028  2028-01 to 2028-06  steady       5,829.78    699.98   6,529.76  no budget
  FY2028  2028-01 to 2028-06  growth       5,829.78  9,239.64  15,069.42  no budget
  FY2028  2028-01 to 2028-06  (expected)   5,829.78  3,261.87   9,091.65

Committed payments by contract
  Year    Start    Service  Contract  Status  Payments
  FY2027  2027-07  portal   1-year    new     5,829.78
  FY2028  2027-07  portal   1-year    new     5,829.78

Expected idle capacity and rental, in server-hours
  Service  Month    Servers   Idle  Idle share  Rented    Rental
  portal   2027-07       11    304       3.71%   1,773    340.99
  portal   2027-08       11    304       3.71%   1,773    340.99
  portal   2027-09       11    294       3.71%   1,716    329.99
  portal   2027-10       11    304       3.71%   1,773    340.99
  portal   2027-11       11    294       3.71%   1,716    329.99
  portal   2027-12       11    304       3.71%   1,773    340.99
  portal   2028-01       11    304       3.71%   2,889    555.59
  portal   2028-02       11    284       3.71%   2,703    519.75
  portal   2028-03       11    304       3.71%   2,889    555.59
  portal   2028-04       11    294       3.71%   2,796    537.67
  portal   2028-05       11    304       3.71%   2,889    555.59
  portal   2028-06       11    294       3.71%   2,796    537.67
  Total                      3,587       3.71%  27,487  5,285.79
