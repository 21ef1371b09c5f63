Classes
  School  Class  Edition  Copies
  Adams   P0     2016         28
  Adams   P1     2022         22

Packing list for Baker
  Send to  Edition  Copies   Each   Cost
  Adams    2016          2  $0.99  $1.98

Purchases
  None.

Books
  School  Edition  Owned  Received  Bought  Sent  In classes  Unusable  Left over
  Adams   2016        26         2       0     0          28         0          0
  Adams   2022        22         0       0     0          22         0          0
  Baker   2016        30         0       0     2           0         0         28
  Total               78         2       0     2          50         0         28

Costs
  Plan  Shipping  Purchases  Total
  New      $1.98      $0.00  $1.98
  Old      $1.98      $0.00  $1.98

No valid plan that keeps teachers' classes together costs less.
The old plan is valid too. The new one saves $0.00.
Evans at Adams has more than one edition.
