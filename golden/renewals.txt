Expected cost, apart from existing commitments and renewals
  New contracts      1,080.00
  Hourly rental          0.00
  This plan          1,080.00
  Unrounded optimum  1,080.00
  Gap                    0.00   0.00%
  Buying nothing     1,766.40
  Saving               686.40  38.86%
  No whole-server plan is cheaper.

Purchase calendar
  Start    End      Service  Contract   Servers  Upfront  Monthly     Total
  2027-08  2028-01  portal   half-year        2     0.00   180.00  1,080.00

Existing commitments
  Start    End      Service  Contract      Servers  Upfront  Monthly   Total
  2027-06  2027-08  portal   support deal        3   180.03   240.00  900.03

Renewals
  Start    End      Service  Contract      Servers  Upfront  Monthly   Total
  2027-09  2027-11  portal   support deal        3   180.03   240.00  900.03
  2027-12  2028-02  portal   support deal        3   180.03   240.00  900.03
  2028-03  2028-05  portal   support deal        3   180.03   240.00  900.03
  2028-06  2028-08  portal   support deal        3   180.03   240.00  900.03
  2028-09  2028-11  portal   support deal        3   180.03   240.00  900.03

Committed payments by fiscal year
  Year    Months              Committed     Cap  Left
  FY2027  2026-10 to 2027-09   1,680.06  no cap
  FY2028  2027-10 to 2028-09   4,320.12  no cap
  FY2029  2028-10 to 2029-09     480.00  no cap

Spending by fiscal year and scenario
  Year    Rental months       Scenario    Committed  Rental     Total     Budget  Left
  FY2027  2027-08 to 2027-09  base         1,680.06    0.00  1,680.06  no budget
  FY2027  2027-08 to 2027-09  (expected)   1,680.06    0.00  1,680.06
  FY2028  2027-10 to 2028-01  base         4,320.12    0.00  4,320.12  no budget
  FY2028  2027-10 to 2028-01  (expected)   4,320.12    0.00  4,320.12

Committed payments by contract
  Year    Start    Service  Contract      Status    Payments
  FY2027  2027-06  portal   support deal  existing    900.03
  FY2027  2027-08  portal   half-year     new         360.00
  FY2027  2027-09  portal   support deal  renewal     420.03
  FY2028  2027-08  portal   half-year     new         720.00
  FY2028  2027-09  portal   support deal  renewal     480.00
  FY2028  2027-12  portal   support deal  renewal     900.03
  FY2028  2028-03  portal   support deal  renewal     900.03
  FY2028  2028-06  portal   support deal  renewal     900.03
  FY2028  2028-09  portal   support deal  renewal     420.03
  FY2029  2028-09  portal   support deal  renewal     480.00

Expected idle capacity and rental, in server-hours
  Service  Month    Servers  Idle  Idle share  Rented  Rental
  portal   2027-08        5     0       0.00%       0    0.00
  portal   2027-09        5     0       0.00%       0    0.00
  portal   2027-10        5     0       0.00%       0    0.00
  portal   2027-11        5     0       0.00%       0    0.00
  portal   2027-12        5     0       0.00%       0    0.00
  portal   2028-01        5     0       0.00%       0    0.00
  Total                         0       0.00%       0    0.00
