Expected cost, apart from existing commitments and renewals
  New contracts        3,840.00
  Hourly rental      199,728.00
  This plan          203,568.00
  Unrounded optimum  203,348.00
  Gap                    220.00  0.11%
  Buying nothing     206,736.00
  Saving               3,168.00  1.53%
  No whole-server plan is cheaper.

Purchase calendar
  Start    End      Service  Contract  Servers  Upfront  Monthly     Total
  2027-01  2027-12  a        y               4     0.00   320.00  3,840.00

Existing commitments
  Start    End      Service  Contract  Servers   Upfront  Monthly     Total
  2027-01  2027-12  a        deal            2  1,920.00     0.00  1,920.00

Renewals
  Start    End      Service  Contract  Servers   Upfront  Monthly     Total
  2028-01  2028-12  a        deal            2  1,920.00     0.00  1,920.00

Committed payments by fiscal year
  Year    Months              Committed       Cap      Left
  FY2027  2026-04 to 2027-03   2,880.00  5,000.00  2,120.00
  FY2028  2027-04 to 2028-03   4,800.00  5,000.00    200.00
  FY2029  2028-04 to 2029-03       0.00  5,000.00  5,000.00

Spending by fiscal year and scenario
  Year    Rental months       Scenario    Committed      Rental       Total     Budget  Left
  FY2027  2027-01 to 2027-03  s            2,880.00   49,248.00   52,128.00  no budget
  FY2027  2027-01 to 2027-03  (expected)   2,880.00   49,248.00   52,128.00
  FY2028  2027-04 to 2027-12  s            4,800.00  150,480.00  155,280.00  no budget
  FY2028  2027-04 to 2027-12  (expected)   4,800.00  150,480.00  155,280.00

Committed payments by contract
  Year    Start    Service  Contract  Status    Payments
  FY2027  2027-01  a        deal      existing  1,920.00
  FY2027  2027-01  a        y         new         960.00
  FY2028  2027-01  a        y         new       2,880.00
  FY2028  2028-01  a        deal      renewal   1,920.00

Expected idle capacity and rental, in server-hours
  Service  Month    Servers  Idle  Idle share   Rented      Rental
  a        2027-01        6     0       0.00%   84,816   16,963.20
  a        2027-02        6     0       0.00%   76,608   15,321.60
  a        2027-03        6     0       0.00%   84,816   16,963.20
  a        2027-04        6     0       0.00%   82,080   16,416.00
  a        2027-05        6     0       0.00%   84,816   16,963.20
  a        2027-06        6     0       0.00%   82,080   16,416.00
  a        2027-07        6     0       0.00%   84,816   16,963.20
  a        2027-08        6     0       0.00%   84,816   16,963.20
  a        2027-09        6     0       0.00%   82,080   16,416.00
  a        2027-10        6     0       0.00%   84,816   16,963.20
  a        2027-11        6     0       0.00%   82,080   16,416.00
  a        2027-12        6     0       0.00%   84,816   16,963.20
  Total                         0       0.00%  998,640  199,728.00
