Classes
  School  Class  Edition  Copies
  S0      P0     2011         22
  S0      P1     2016         36
  S0      P2     2022         20
  S0      P3     2011         26
  S0      P4     2016         21
  S0      P5     2022         33
  S1      P0     2011         18
  S1      P1     2016         30
  S1      P2     2022         31
  S1      P3     2011         18
  S1      P4     2016         32
  S1      P5     2022         26
  S2      P0     2011         18
  S2      P1     2016         34
  S2      P2     2022         25
  S2      P3     2011         32
  S2      P4     2016         33
  S2      P5     2022         35
  S3      P0     2011         18
  S3      P1     2016         31
  S3      P2     2022         35
  S3      P3     2011         21
  S3      P4     2016         23
  S3      P5     2022         27
  S4      P0     2011         36
  S4      P1     2016         19
  S4      P2     2022         33
  S4      P3     2011         25
  S4      P4     2016         30
  S4      P5     2022         31
  S5      P0     2011         34
  S5      P1     2016         21
  S5      P2     2022         23
  S5      P3     2011         34
  S5      P4     2016         30
  S5      P5     2022         29
  S6      P0     2011         35
  S6      P1     2016         24
  S6      P2     2022         31
  S6      P3     2011         19
  S6      P4     2016         33
  S6      P5     2022         29
  S7      P0     2011         36
  S7      P1     2016         35
  S7      P2     2022         24
  S7      P3     2011         34
  S7      P4     2016         31
  S7      P5     2022         33
  S8      P0     2011         36
  S8      P1     2016         23
  S8      P2     2022         20
  S8      P3     2011         35
  S8      P4     2016         26
  S8      P5     2022         19
  S9      P0     2011         21
  S9      P1     2016         18
  S9      P2     2022         27
  S9      P3     2011         30
  S9      P4     2016         28
  S9      P5     2022         31
  S10     P0     2011         19
  S10     P1     2016         23
  S10     P2     2022         32
  S10     P3     2011         34
  S10     P4     2016         31
  S10     P5     2022         35
  S11     P0     2011         22
  S11     P1     2016         18
  S11     P2     2022         35
  S11     P3     2011         19
  S11     P4     2016         36
  S11     P5     2022         24
  New     P0     2022         25
  New     P1     2022         25

Packing list for Store
  Send to  Edition  Copies   Each   Cost
  New      2022         50  $0.00  $0.00

Purchases
  None.

Books
  School  Edition  Owned  Received  Bought  Sent  In classes  Unusable  Left over
  S0      2011        48         0       0     0          48         0          0
  S0      2016        57         0       0     0          57         0          0
  S0      2022        53         0       0     0          53         0          0
  S1      2011        36         0       0     0          36         0          0
  S1      2016        62         0       0     0          62         0          0
  S1      2022        57         0       0     0          57         0          0
  S2      2011        50         0       0     0          50         0          0
  S2      2016        67         0       0     0          67         0          0
  S2      2022        60         0       0     0          60         0          0
  S3      2011        39         0       0     0          39         0          0
  S3      2016        54         0       0     0          54         0          0
  S3      2022        62         0       0     0          62         0          0
  S4      2011        61         0       0     0          61         0          0
  S4      2016        49         0       0     0          49         0          0
  S4      2022        64         0       0     0          64         0          0
  S5      2011        68         0       0     0          68         0          0
  S5      2016        51         0       0     0          51         0          0
  S5      2022        52         0       0     0          52         0          0
  S6      2011        54         0       0     0          54         0          0
  S6      2016        57         0       0     0          57         0          0
  S6      2022        60         0       0     0          60         0          0
  S7      2011        70         0       0     0          70         0          0
  S7      2016        66         0       0     0          66         0          0
  S7      2022        57         0       0     0          57         0          0
  S8      2011        71         0       0     0          71         0          0
  S8      2016        49         0       0     0          49         0          0
  S8      2022        39         0       0     0          39         0          0
  S9      2011        51         0       0     0          51         0          0
  S9      2016        46         0       0     0          46         0          0
  S9      2022        58         0       0     0          58         0          0
  S10     2011        53         0       0     0          53         0          0
  S10     2016        54         0       0     0          54         0          0
  S10     2022        67         0       0     0          67         0          0
  S11     2011        41         0       0     0          41         0          0
  S11     2016        54         0       0     0          54         0          0
  S11     2022        59         0       0     0          59         0          0
  New     2011        25         0       0     0           0         0         25
  New     2016        24         0       0     0           0         0         24
  New     2022         0        50       0     0          50         0          0
  Store   2022        50         0       0    50           0         0          0
  Total            2,095        50       0    50       2,046         0         49

Costs
  Plan  Shipping  Purchases   Total
  New      $0.00      $0.00   $0.00
  Old     $15.20      $0.00  $15.20

No valid plan that keeps teachers' classes together costs less.
The old plan isn't valid, so its cost sets no limit:
  P5 at S1 gets a mix of editions.
  P5 at S2 gets a mix of editions.
  P5 at S3 gets a mix of editions.
  P5 at S6 gets a mix of editions.
  P5 at S10 gets a mix of editions.
