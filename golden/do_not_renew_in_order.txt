Expected cost, apart from existing commitments and renewals
  New contracts        0.00
  Hourly rental      580.80
  This plan          580.80
  Unrounded optimum  580.80
  Gap                  0.00  0.00%
  Buying nothing     580.80
  Saving               0.00  0.00%
  No whole-server plan is cheaper.

Purchase calendar
  None

Existing commitments
  Start    End      Service  Contract   Servers  Upfront  Monthly   Total
  2027-03  2028-02  mail     signed           1     0.00    50.00  600.00
  2027-03  2028-02  files    march            1   900.00     0.00  900.00
  2027-04  2028-03  web      year end         1     0.00    70.00  840.00
  2027-04  2028-03  files    april            1   900.00     0.00  900.00
  2027-05  2027-10  mail     half year        1     0.00    60.00  360.00
  2027-09  2027-11  web      quarterly        2    20.02   160.00  500.02

Renewals
  Start    End      Service  Contract   Servers  Upfront  Monthly   Total
  2027-12  2028-02  web      quarterly        2    20.02   160.00  500.02
  2028-03  2029-02  files    march            1   900.00     0.00  900.00

Do not renew: these would run past retirement
  Start    End      Service  Contract   Servers  Upfront  Monthly   Total
  2027-11  2028-04  mail     half year        1     0.00    60.00  360.00
  2028-03  2028-05  web      quarterly        2    20.02   160.00  500.02
  2028-03  2029-02  mail     signed           1     0.00    50.00  600.00

Committed payments by fiscal year
  Year    Months              Committed     Cap  Left
  FY2027  2026-04 to 2027-03     950.00  no cap
  FY2028  2027-04 to 2028-03   4,550.04  no cap
  FY2029  2028-04 to 2029-03       0.00  no cap

Spending by fiscal year and scenario
  Year    Rental months       Scenario    Committed  Rental     Total    Budget      Left
  FY2028  2027-11 to 2027-12  s            4,550.04  580.80  5,130.84  9,000.00  3,869.16
  FY2028  2027-11 to 2027-12  (expected)   4,550.04  580.80  5,130.84

Committed payments by contract
  Year    Start    Service  Contract   Status    Payments
  FY2027  2027-03  mail     signed     existing     50.00
  FY2027  2027-03  files    march      existing    900.00
  FY2028  2027-03  mail     signed     existing    550.00
  FY2028  2027-04  web      year end   existing    840.00
  FY2028  2027-04  files    april      existing    900.00
  FY2028  2027-05  mail     half year  existing    360.00
  FY2028  2027-09  web      quarterly  existing    500.02
  FY2028  2027-12  web      quarterly  renewal     500.02
  FY2028  2028-03  files    march      renewal     900.00

Expected idle capacity and rental, in server-hours
  Service  Month    Servers  Idle  Idle share  Rented  Rental
  web      2027-11        3     0       0.00%       0    0.00
  web      2027-12        3     0       0.00%       0    0.00
  mail     2027-11        1     0       0.00%   1,440  288.00
  mail     2027-12        1   744     100.00%       0    0.00
  files    2027-11        2     0       0.00%     720  144.00
  files    2027-12        2     0       0.00%     744  148.80
  Total                       744       8.47%   2,904  580.80
