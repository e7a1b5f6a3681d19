Expected cost, apart from existing commitments
  New contracts      39,269.20
  Hourly rental      27,058.48
  This plan          66,327.68
  Unrounded optimum  66,192.63
  Gap                   135.05   0.20%
  Buying nothing     93,653.30
  Saving             27,325.62  29.18%
  No whole-server plan is cheaper.

Purchase calendar
  Start    End      Service  Contract  Servers    Upfront  Monthly      Total
  2027-04  2029-03  portal   2-year         15  12,600.00   525.60  25,214.40
  2027-04  2028-03  archive  1-year          5   8,755.00     0.00   8,755.00
  2028-02  2029-01  portal   1-year          2       0.00   176.66   2,119.92
  2028-04  2029-03  portal   1-year          3       0.00   264.99   3,179.88

Existing commitments
  Start    End      Service  Contract    Servers  Upfront  Monthly     Total
  2025-10  2027-09  portal   2025 order        4     0.00   318.00  7,632.00

Committed payments by fiscal year
  Year    Months              Committed        Cap       Left
  FY2026  2025-04 to 2026-03   1,908.00     no cap
  FY2027  2026-04 to 2027-03   3,816.00     no cap
  FY2028  2027-04 to 2028-03  29,923.52  30,000.00      76.48
  FY2029  2028-04 to 2029-03  11,253.68  24,000.00  12,746.32
  FY2030  2029-04 to 2030-03       0.00       0.00       0.00

Spending by fiscal year and scenario
  Year    Rental months       Scenario    Committed     Rental      Total     Budget  Left
  FY2028  2027-04 to 2028-03  steady      29,923.52   8,672.26  38,595.78  no budget
  FY2028  2027-04 to 2028-03  growth      29,923.52  19,167.36  49,090.88  no budget
  FY2028  2027-04 to 2028-03  (expected)  29,923.52  11,820.79  41,744.31
  FY2029  2028-04 to 2029-03  steady      11,253.68  10,056.87  21,310.55  no budget
  FY2029  2028-04 to 2029-03  growth      11,253.68  27,326.31  38,579.99  no budget
  FY2029  2028-04 to 2029-03  (expected)  11,253.68  15,237.70  26,491.38

Committed payments by contract
  Year    Start    Service  Contract    Status     Payments
  FY2026  2025-10  portal   2025 order  existing   1,908.00
  FY2027  2025-10  portal   2025 order  existing   3,816.00
  FY2028  2025-10  portal   2025 order  existing   1,908.00
  FY2028  2027-04  portal   2-year      new       18,907.20
  FY2028  2027-04  archive  1-year      new        8,755.00
  FY2028  2028-02  portal   1-year      new          353.32
  FY2029  2027-04  portal   2-year      new        6,307.20
  FY2029  2028-02  portal   1-year      new        1,766.60
  FY2029  2028-04  portal   1-year      new        3,179.88

Expected idle capacity and rental, in server-hours
  Service  Month    Servers    Idle  Idle share   Rented     Rental
  portal   2027-04       19   2,100      15.35%    3,000     576.00
  portal   2027-05       19   2,170      15.35%    3,100     595.20
  portal   2027-06       19   2,100      15.35%    3,000     576.00
  portal   2027-07       19   2,170      15.35%    3,100     595.20
  portal   2027-08       19   2,170      15.35%    3,100     595.20
  portal   2027-09       19   2,100      15.35%    3,000     576.00
  portal   2027-10       15     930       8.33%    4,836     928.51
  portal   2027-11       15     900       8.33%    4,680     898.56
  portal   2027-12       15     930       8.33%    4,836     928.51
  portal   2028-01       15     651       5.83%    7,366   1,414.20
  portal   2028-02       17   1,015       8.58%    5,904   1,133.64
  portal   2028-03       17   1,085       8.58%    6,312   1,211.83
  portal   2028-04       20   1,680      11.67%    4,578     878.98
  portal   2028-05       20   1,736      11.67%    4,731     908.28
  portal   2028-06       20   1,680      11.67%    4,578     878.98
  portal   2028-07       20   1,736      11.67%    4,731     908.28
  portal   2028-08       20   1,736      11.67%    4,731     908.28
  portal   2028-09       20   1,680      11.67%    4,578     878.98
  portal   2028-10       20   1,736      11.67%    4,731     908.28
  portal   2028-11       20   1,680      11.67%    4,578     878.98
  portal   2028-12       20   1,736      11.67%    4,731     908.28
  portal   2029-01       20   1,736      11.67%    4,731     908.28
  portal   2029-02       18   1,176       9.72%    5,225   1,003.16
  portal   2029-03       18   1,302       9.72%    5,785   1,110.64
  archive  2027-04        5       0       0.00%      432     146.88
  archive  2027-05        5       0       0.00%      446     151.78
  archive  2027-06        5       0       0.00%      432     146.88
  archive  2027-07        5       0       0.00%      446     151.78
  archive  2027-08        5       0       0.00%      446     151.78
  archive  2027-09        5       0       0.00%      432     146.88
  archive  2027-10        5       0       0.00%      446     151.78
  archive  2027-11        5       0       0.00%      432     146.88
  archive  2027-12        5       0       0.00%      446     151.78
  archive  2028-01        5       0       0.00%      446     151.78
  archive  2028-02        5       0       0.00%      418     141.98
  archive  2028-03        5       0       0.00%      446     151.78
  archive  2028-04        0       0           -    4,032   1,370.88
  archive  2028-05        0       0           -    4,166   1,416.58
  archive  2028-06        0       0           -    4,032   1,370.88
  Total                      37,935      10.29%  127,439  27,058.48
