Classes
  School  Class  Edition  Copies
  Adams   P0     2022         27
  Adams   P1     2011         24
  Baker   P0     2022      1,200

Packing lists
  None.

Purchases
  Deliver to  Edition  Copies    Each         Cost
  Adams       2022         27  $94.00    $2,538.00
  Baker       2022      1,200  $94.00  $112,800.00

Books
  School  Edition  Owned  Received  Bought  Sent  In classes  Unusable  Left over
  Adams   2011        30         0       0     0          24         6          0
  Adams   2022         0         0      27     0          27         0          0
  Baker   2022         0         0   1,200     0       1,200         0          0
  Store   2011         2         0       0     0           0         0          2
  Total               32         0   1,227     0       1,251         6          2

Costs
  Plan  Shipping    Purchases        Total
  New      $0.00  $115,338.00  $115,338.00
  Old      $1.58  $144,865.00  $144,866.58

No valid plan costs less than the new one.
The old plan isn't valid, so its cost sets no limit:
  P0 at Baker gets a mix of editions.
  P0 at Baker gets an edition that it doesn't accept.
