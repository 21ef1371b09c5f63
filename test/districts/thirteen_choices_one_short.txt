Classes
  School  Class  Edition  Copies
  Adams   P0     2016         24
  Adams   P1     2011         25
  High    P0     2016         20
  High    P1     2016         21
  High    P2     2016         22
  High    P3     2016         23
  High    P4     2016         24
  High    P5     2016         25
  High    P6     2016         26
  High    P7     2016         27
  High    P8     2016         28
  High    P9     2016         29
  High    P10    2016         30
  High    P11    2016         31
  High    P12    2016         32
  New     P0     2022         25

Packing list for Store
  Send to  Edition  Copies   Each   Cost
  New      2022          1  $0.00  $0.00

Purchases
  None.

Books
  School  Edition  Owned  Received  Bought  Sent  In classes  Unusable  Left over
  Adams   2011        25         0       0     0          25         0          0
  Adams   2016        24         0       0     0          24         0          0
  High    2016       338         0       0     0         338         0          0
  New     2022        24         1       0     0          25         0          0
  Store   2022         1         0       0     1           0         0          0
  Total              412         1       0     1         412         0          0

Costs
  Plan  Shipping  Purchases  Total
  New      $0.00      $0.00  $0.00
  Old      $0.00      $0.00  $0.00

No valid plan that keeps teachers' classes together costs less.
The old plan isn't valid, so its cost sets no limit:
  P1 at Adams gets a mix of editions.
Evans at Adams has more than one edition.
