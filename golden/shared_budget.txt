Expected cost, apart from existing commitments
  New contracts      14,059.76
  Hourly rental       4,177.30
  This plan          18,237.06
  Unrounded optimum  18,179.68
  Gap                    57.38   0.32%
  Buying nothing     25,914.67
  Saving              7,677.61  29.63%
  No whole-server plan is cheaper.

Purchase calendar
  Start    End      Service  Contract  Servers   Upfront  Monthly     Total
  2027-10  2028-09  portal   monthly         6      0.00   529.98  6,359.76
  2027-10  2028-09  portal   prepaid         5  4,700.00     0.00  4,700.00
  2027-10  2028-03  archive  6-month         3  3,000.00     0.00  3,000.00

Existing commitments
  Start    End      Service  Contract   Servers  Upfront  Monthly     Total
  2026-01  2027-12  portal   old order        3     0.00   238.50  5,724.00

Committed payments by fiscal year
  Year    Months              Committed       Cap      Left
  FY2026  2025-04 to 2026-03     715.50    no cap
  FY2027  2026-04 to 2027-03   2,862.00    no cap
  FY2028  2027-04 to 2028-03  13,026.38    no cap
  FY2029  2028-04 to 2029-03   3,179.88  5,000.00  1,820.12

Spending by fiscal year and scenario
  Year    Rental months       Scenario    Committed    Rental      Total     Budget    Left
  FY2028  2027-10 to 2028-03  steady      13,026.38    524.16  13,550.54  14,500.00  949.46
  FY2028  2027-10 to 2028-03  growth      13,026.38  6,844.61  19,870.99  20,000.00  129.01
  FY2028  2027-10 to 2028-03  (expected)  13,026.38  2,104.28  15,130.66
  FY2029  2028-04 to 2028-09  steady       3,179.88  1,054.08   4,233.96  no budget
  FY2029  2028-04 to 2028-09  growth       3,179.88  5,129.86   8,309.74   9,000.00  690.26
  FY2029  2028-04 to 2028-09  (expected)   3,179.88  2,073.03   5,252.91

Committed payments by contract
  Year    Start    Service  Contract   Status    Payments
  FY2026  2026-01  portal   old order  existing    715.50
  FY2027  2026-01  portal   old order  existing  2,862.00
  FY2028  2026-01  portal   old order  existing  2,146.50
  FY2028  2027-10  portal   monthly    new       3,179.88
  FY2028  2027-10  portal   prepaid    new       4,700.00
  FY2028  2027-10  archive  6-month    new       3,000.00
  FY2029  2027-10  portal   monthly    new       3,179.88

Expected idle capacity and rental, in server-hours
  Service  Month    Servers   Idle  Idle share  Rented    Rental
  portal   2027-10       14  1,302      12.50%     574    110.11
  portal   2027-11       14  1,260      12.50%     555    106.56
  portal   2027-12       14  1,302      12.50%     574    110.11
  portal   2028-01       11    326       3.98%   1,829    351.17
  portal   2028-02       11    305       3.98%   1,711    328.51
  portal   2028-03       11    326       3.98%   1,829    351.17
  portal   2028-04       11    315       3.98%   1,770    339.84
  portal   2028-05       11    326       3.98%   1,829    351.17
  portal   2028-06       11    315       3.98%   1,770    339.84
  portal   2028-07       11    326       3.98%   1,829    351.17
  portal   2028-08       11    326       3.98%   1,829    351.17
  portal   2028-09       11    315       3.98%   1,770    339.84
  archive  2027-10        3      0       0.00%     372    126.48
  archive  2027-11        3      0       0.00%     360    122.40
  archive  2027-12        3      0       0.00%     372    126.48
  archive  2028-01        3      0       0.00%     372    126.48
  archive  2028-02        3      0       0.00%     348    118.32
  archive  2028-03        3      0       0.00%     372    126.48
  Total                      6,741       5.79%  20,064  4,177.30
