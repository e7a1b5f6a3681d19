Expected cost, apart from existing commitments and renewals
  New contracts        540.00
  Hourly rental        883.20
  This plan          1,423.20
  Unrounded optimum  1,423.20
  Gap                    0.00   0.00%
  Buying nothing     1,766.40
  Saving               343.20  19.43%
  No whole-server plan is cheaper.

Purchase calendar
  Start    End      Service  Contract   Servers  Upfront  Monthly   Total
  2027-08  2028-01  portal   half-year        1     0.00    90.00  540.00

Existing commitments
  Start    End      Service  Contract      Servers  Upfront  Monthly   Total
  2027-06  2027-08  portal   support deal        3   180.03   240.00  900.03

Renewals
  Start    End      Service  Contract      Servers  Upfront  Monthly   Total
  2027-09  2027-11  portal   support deal        3   180.03   240.00  900.03
  2027-12  2028-02  portal   support deal        3   180.03   240.00  900.03
  2028-03  2028-05  portal   support deal        3   180.03   240.00  900.03
  2028-06  2028-08  portal   support deal        3   180.03   240.00  900.03
  2028-09  2028-11  portal   support deal        3   180.03   240.00  900.03

Committed payments by fiscal year
  Year    Months              Committed       Cap  Left
  FY2027  2026-10 to 2027-09   1,500.06    no cap
  FY2028  2027-10 to 2028-09   3,960.12  3,960.12  0.00
  FY2029  2028-10 to 2029-09     480.00    no cap

Spending by fiscal year and scenario
  Year    Rental months       Scenario    Committed  Rental     Total     Budget  Left
  FY2027  2027-08 to 2027-09  base         1,500.06  292.80  1,792.86  no budget
  FY2027  2027-08 to 2027-09  (expected)   1,500.06  292.80  1,792.86
  FY2028  2027-10 to 2028-01  base         3,960.12  590.40  4,550.52  no budget
  FY2028  2027-10 to 2028-01  (expected)   3,960.12  590.40  4,550.52

Committed payments by contract
  Year    Start    Service  Contract      Status    Payments
  FY2027  2027-06  portal   support deal  existing    900.03
  FY2027  2027-08  portal   half-year     new         180.00
  FY2027  2027-09  portal   support deal  renewal     420.03
  FY2028  2027-08  portal   half-year     new         360.00
  FY2028  2027-09  portal   support deal  renewal     480.00
  FY2028  2027-12  portal   support deal  renewal     900.03
  FY2028  2028-03  portal   support deal  renewal     900.03
  FY2028  2028-06  portal   support deal  renewal     900.03
  FY2028  2028-09  portal   support deal  renewal     420.03
  FY2029  2028-09  portal   support deal  renewal     480.00

Expected idle capacity and rental, in server-hours
  Service  Month    Servers  Idle  Idle share  Rented  Rental
  portal   2027-08        4     0       0.00%     744  148.80
  portal   2027-09        4     0       0.00%     720  144.00
  portal   2027-10        4     0       0.00%     744  148.80
  portal   2027-11        4     0       0.00%     720  144.00
  portal   2027-12        4     0       0.00%     744  148.80
  portal   2028-01        4     0       0.00%     744  148.80
  Total                         0       0.00%   4,416  883.20
