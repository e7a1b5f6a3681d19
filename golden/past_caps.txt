Expected cost, apart from existing commitments
  New contracts      290,963.00
  Hourly rental      482,676.00
  This plan          773,639.00
  Unrounded optimum  773,612.58
  Gap                     26.42   0.00%
  Buying nothing     967,104.00
  Saving             193,465.00  20.00%
  No whole-server plan is cheaper.

Purchase calendar
  Start    End      Service  Contract  Servers     Upfront  Monthly       Total
  2027-01  2027-12  a        1-year         30   99,540.00     0.00   99,540.00
  2027-01  2027-12  b        1-year         30   73,950.00     0.00   73,950.00
  2027-01  2027-12  d        1-year         34  105,672.00     0.00  105,672.00
  2027-01  2027-12  e        1-year          1    2,213.00     0.00    2,213.00
  2027-01  2027-12  f        1-year          2    9,588.00     0.00    9,588.00

Existing commitments
  None

Committed payments by fiscal year
  Year    Months               Committed         Cap        Left
  FY2007  2007-01 to 2007-12        0.00  291,000.00  291,000.00
  FY2008  2008-01 to 2008-12        0.00  291,000.00  291,000.00
  FY2009  2009-01 to 2009-12        0.00  291,000.00  291,000.00
  FY2010  2010-01 to 2010-12        0.00  291,000.00  291,000.00
  FY2011  2011-01 to 2011-12        0.00  291,000.00  291,000.00
  FY2012  2012-01 to 2012-12        0.00  291,000.00  291,000.00
  FY2013  2013-01 to 2013-12        0.00  291,000.00  291,000.00
  FY2014  2014-01 to 2014-12        0.00  291,000.00  291,000.00
  FY2015  2015-01 to 2015-12        0.00  291,000.00  291,000.00
  FY2016  2016-01 to 2016-12        0.00  291,000.00  291,000.00
  FY2017  2017-01 to 2017-12        0.00  291,000.00  291,000.00
  FY2018  2018-01 to 2018-12        0.00  291,000.00  291,000.00
  FY2019  2019-01 to 2019-12        0.00  291,000.00  291,000.00
  FY2020  2020-01 to 2020-12        0.00  291,000.00  291,000.00
  FY2021  2021-01 to 2021-12        0.00  291,000.00  291,000.00
  FY2022  2022-01 to 2022-12        0.00  291,000.00  291,000.00
  FY2023  2023-01 to 2023-12        0.00  291,000.00  291,000.00
  FY2024  2024-01 to 2024-12        0.00  291,000.00  291,000.00
  FY2025  2025-01 to 2025-12        0.00  291,000.00  291,000.00
  FY2026  2026-01 to 2026-12        0.00  291,000.00  291,000.00
  FY2027  2027-01 to 2027-12  290,963.00  291,000.00       37.00

Spending by fiscal year and scenario
  Year    Rental months       Scenario     Committed      Rental       Total     Budget  Left
  FY2027  2027-01 to 2027-12  base        290,963.00  482,676.00  773,639.00  no budget
  FY2027  2027-01 to 2027-12  (expected)  290,963.00  482,676.00  773,639.00

Committed payments by contract
  Year    Start    Service  Contract  Status    Payments
  FY2027  2027-01  a        1-year    new      99,540.00
  FY2027  2027-01  b        1-year    new      73,950.00
  FY2027  2027-01  d        1-year    new     105,672.00
  FY2027  2027-01  e        1-year    new       2,213.00
  FY2027  2027-01  f        1-year    new       9,588.00

Expected idle capacity and rental, in server-hours
  Service  Month    Servers  Idle  Idle share   Rented      Rental
  a        2027-01       30     0       0.00%        0        0.00
  a        2027-02       30     0       0.00%        0        0.00
  a        2027-03       30     0       0.00%        0        0.00
  a        2027-04       30     0       0.00%        0        0.00
  a        2027-05       30     0       0.00%        0        0.00
  a        2027-06       30     0       0.00%        0        0.00
  a        2027-07       30     0       0.00%        0        0.00
  a        2027-08       30     0       0.00%        0        0.00
  a        2027-09       30     0       0.00%        0        0.00
  a        2027-10       30     0       0.00%        0        0.00
  a        2027-11       30     0       0.00%        0        0.00
  a        2027-12       30     0       0.00%        0        0.00
  b        2027-01       30     0       0.00%        0        0.00
  b        2027-02       30     0       0.00%        0        0.00
  b        2027-03       30     0       0.00%        0        0.00
  b        2027-04       30     0       0.00%        0        0.00
  b        2027-05       30     0       0.00%        0        0.00
  b        2027-06       30     0       0.00%        0        0.00
  b        2027-07       30     0       0.00%        0        0.00
  b        2027-08       30     0       0.00%        0        0.00
  b        2027-09       30     0       0.00%        0        0.00
  b        2027-10       30     0       0.00%        0        0.00
  b        2027-11       30     0       0.00%        0        0.00
  b        2027-12       30     0       0.00%        0        0.00
  c        2027-01        0     0           -   14,880    3,571.20
  c        2027-02        0     0           -   13,440    3,225.60
  c        2027-03        0     0           -   14,880    3,571.20
  c        2027-04        0     0           -   14,400    3,456.00
  c        2027-05        0     0           -   14,880    3,571.20
  c        2027-06        0     0           -   14,400    3,456.00
  c        2027-07        0     0           -   14,880    3,571.20
  c        2027-08        0     0           -   14,880    3,571.20
  c        2027-09        0     0           -   14,400    3,456.00
  c        2027-10        0     0           -   14,880    3,571.20
  c        2027-11        0     0           -   14,400    3,456.00
  c        2027-12        0     0           -   14,880    3,571.20
  d        2027-01       34     0       0.00%    4,464    2,633.76
  d        2027-02       34     0       0.00%    4,032    2,378.88
  d        2027-03       34     0       0.00%    4,464    2,633.76
  d        2027-04       34     0       0.00%    4,320    2,548.80
  d        2027-05       34     0       0.00%    4,464    2,633.76
  d        2027-06       34     0       0.00%    4,320    2,548.80
  d        2027-07       34     0       0.00%    4,464    2,633.76
  d        2027-08       34     0       0.00%    4,464    2,633.76
  d        2027-09       34     0       0.00%    4,320    2,548.80
  d        2027-10       34     0       0.00%    4,464    2,633.76
  d        2027-11       34     0       0.00%    4,320    2,548.80
  d        2027-12       34     0       0.00%    4,464    2,633.76
  e        2027-01        1     0       0.00%   21,576    9,061.92
  e        2027-02        1     0       0.00%   19,488    8,184.96
  e        2027-03        1     0       0.00%   21,576    9,061.92
  e        2027-04        1     0       0.00%   20,880    8,769.60
  e        2027-05        1     0       0.00%   21,576    9,061.92
  e        2027-06        1     0       0.00%   20,880    8,769.60
  e        2027-07        1     0       0.00%   21,576    9,061.92
  e        2027-08        1     0       0.00%   21,576    9,061.92
  e        2027-09        1     0       0.00%   20,880    8,769.60
  e        2027-10        1     0       0.00%   21,576    9,061.92
  e        2027-11        1     0       0.00%   20,880    8,769.60
  e        2027-12        1     0       0.00%   21,576    9,061.92
  f        2027-01        2     0       0.00%   28,272   25,727.52
  f        2027-02        2     0       0.00%   25,536   23,237.76
  f        2027-03        2     0       0.00%   28,272   25,727.52
  f        2027-04        2     0       0.00%   27,360   24,897.60
  f        2027-05        2     0       0.00%   28,272   25,727.52
  f        2027-06        2     0       0.00%   27,360   24,897.60
  f        2027-07        2     0       0.00%   28,272   25,727.52
  f        2027-08        2     0       0.00%   28,272   25,727.52
  f        2027-09        2     0       0.00%   27,360   24,897.60
  f        2027-10        2     0       0.00%   28,272   25,727.52
  f        2027-11        2     0       0.00%   27,360   24,897.60
  f        2027-12        2     0       0.00%   28,272   25,727.52
  Total                         0       0.00%  814,680  482,676.00
