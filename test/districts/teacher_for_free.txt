Classes
  School  Class     Edition  Copies
  Adams   Period 1  2016         28
  Adams   Period 2  2016         24
  Adams   Period 3  2011         20

Packing lists
  None.

Purchases
  None.

Books
  School  Edition  Owned  Received  Bought  Sent  In classes  Unusable  Left over
  Adams   2011        30         0       0     0          20         0         10
  Adams   2016        54         0       0     0          52         0          2
  Total               84         0       0     0          72         0         12

Costs
  Plan  Shipping  Purchases  Total
  New      $0.00      $0.00  $0.00
  Old      $0.00      $0.00  $0.00

No valid plan that keeps teachers' classes together costs less.
The old plan is valid too. The new one saves $0.00.
