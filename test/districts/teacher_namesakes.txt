Classes
  School  Class     Edition  Copies
  Adams   Period 1  2011         28
  Adams   Period 2  2016         24
  Baker   Period 1  2022         30

Packing list for Baker
  Send to  Edition  Copies   Each   Cost
  Adams    2016          4  $1.00  $4.00

Purchases
  None.

Books
  School  Edition  Owned  Received  Bought  Sent  In classes  Unusable  Left over
  Adams   2011        28         0       0     0          28         0          0
  Adams   2016        20         4       0     0          24         0          0
  Baker   2016         9         0       0     4           0         0          5
  Baker   2022        30         0       0     0          30         0          0
  Total               87         4       0     4          82         0          5

Costs
  Plan  Shipping  Purchases  Total
  New      $4.00      $0.00  $4.00
  Old      $4.00      $0.00  $4.00

No valid plan costs less than the new one.
The old plan is valid too. The new one saves $0.00.
