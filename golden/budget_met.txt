Expected cost, apart from existing commitments
  New contracts      10,599.60
  Hourly rental       6,285.21
  This plan          16,884.81
  Unrounded optimum  16,884.81
  Gap                     0.00   0.00%
  Buying nothing     23,176.84
  Saving              6,292.03  27.15%
  No whole-server plan is cheaper.

Purchase calendar
  Start    End      Service  Contract  Servers  Upfront  Monthly      Total
  2027-07  2028-06  portal   1-year         10     0.00   883.30  10,599.60

Existing commitments
  None

Committed payments by fiscal year
  Year    Months              Committed       Cap      Left
  FY2027  2027-01 to 2027-12   5,299.80  9,000.00  3,700.20
  FY2028  2028-01 to 2028-12   5,299.80    no cap

Spending by fiscal year and scenario
  Year    Rental months       Scenario    Committed     Rental      Total     Budget      Left
  FY2027  2027-07 to 2027-12  steady       5,299.80   1,061.50   6,361.30  11,244.18  4,882.88
  FY2027  2027-07 to 2027-12  growth       5,299.80   5,944.38  11,244.18  11,244.18      0.00
  FY2027  2027-07 to 2027-12  (expected)   5,299.80   2,526.37   7,826.17
  FY2028  2028-01 to 2028-06  steady       5,299.80   1,049.96   6,349.76  no budget
  FY2028  2028-01 to 2028-06  growth       5,299.80  10,079.60  15,379.40  no budget
  FY2028  2028-01 to 2028-06  (expected)   5,299.80   3,758.85   9,058.65

Committed payments by contract
  Year    Start    Service  Contract  Status  Payments
  FY2027  2027-07  portal   1-year    new     5,299.80
  FY2028  2027-07  portal   1-year    new     5,299.80

Expected idle capacity and rental, in server-hours
  Service  Month    Servers  Idle  Idle share  Rented    Rental
  portal   2027-07       10     0       0.00%   2,213    425.64
  portal   2027-08       10     0       0.00%   2,213    425.64
  portal   2027-09       10     0       0.00%   2,142    411.91
  portal   2027-10       10     0       0.00%   2,213    425.64
  portal   2027-11       10     0       0.00%   2,142    411.91
  portal   2027-12       10     0       0.00%   2,213    425.64
  portal   2028-01       10     0       0.00%   3,329    640.24
  portal   2028-02       10     0       0.00%   3,115    598.94
  portal   2028-03       10     0       0.00%   3,329    640.24
  portal   2028-04       10     0       0.00%   3,222    619.59
  portal   2028-05       10     0       0.00%   3,329    640.24
  portal   2028-06       10     0       0.00%   3,222    619.59
  Total                         0       0.00%  32,684  6,285.21
