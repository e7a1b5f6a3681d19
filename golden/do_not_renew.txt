Expected cost, apart from existing commitments
  New contracts        2,880.00
  Hourly rental      201,206.40
  This plan          204,086.40
  Unrounded optimum  203,751.00
  Gap                    335.40  0.16%
  Buying nothing     205,896.00
  Saving               1,809.60  0.88%
  No whole-server plan is cheaper.

Purchase calendar
  Start    End      Service  Contract  Servers  Upfront  Monthly     Total
  2027-01  2027-12  a        y               1     0.00    80.00    960.00
  2027-03  2028-02  a        y               2     0.00   160.00  1,920.00

Existing commitments
  Start    End      Service  Contract  Servers  Upfront  Monthly     Total
  2026-07  2027-06  a        deal            5     0.00   400.00  4,800.00

Do not renew: these would run past retirement
  Start    End      Service  Contract  Servers  Upfront  Monthly     Total
  2027-07  2028-06  a        deal            5     0.00   400.00  4,800.00

Committed payments by fiscal year
  Year    Months              Committed       Cap   Left
  FY2026  2026-01 to 2026-12   2,400.00    no cap
  FY2027  2027-01 to 2027-12   4,960.00  5,000.00  40.00
  FY2028  2028-01 to 2028-12     320.00    no cap

Spending by fiscal year and scenario
  Year    Rental months       Scenario    Committed      Rental       Total     Budget  Left
  FY2027  2027-01 to 2027-12  s            4,960.00  201,206.40  206,166.40  no budget
  FY2027  2027-01 to 2027-12  (expected)   4,960.00  201,206.40  206,166.40

Committed payments by contract
  Year    Start    Service  Contract  Status    Payments
  FY2026  2026-07  a        deal      existing  2,400.00
  FY2027  2026-07  a        deal      existing  2,400.00
  FY2027  2027-01  a        y         new         960.00
  FY2027  2027-03  a        y         new       1,600.00
  FY2028  2027-03  a        y         new         320.00

Expected idle capacity and rental, in server-hours
  Service  Month    Servers  Idle  Idle share     Rented      Rental
  a        2027-01        6     0       0.00%     84,816   16,963.20
  a        2027-02        6     0       0.00%     76,608   15,321.60
  a        2027-03        8     0       0.00%     83,328   16,665.60
  a        2027-04        8     0       0.00%     80,640   16,128.00
  a        2027-05        8     0       0.00%     83,328   16,665.60
  a        2027-06        8     0       0.00%     80,640   16,128.00
  a        2027-07        3     0       0.00%     87,048   17,409.60
  a        2027-08        3     0       0.00%     87,048   17,409.60
  a        2027-09        3     0       0.00%     84,240   16,848.00
  a        2027-10        3     0       0.00%     87,048   17,409.60
  a        2027-11        3     0       0.00%     84,240   16,848.00
  a        2027-12        3     0       0.00%     87,048   17,409.60
  Total                         0       0.00%  1,006,032  201,206.40
