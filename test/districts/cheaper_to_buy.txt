Classes
  School  Class  Edition  Copies
  Adams   Diaz   2011         28
  Baker   Fong   2011         30

Packing lists
  None.

Trips
  None.

Purchases
  Deliver to  Edition  Copies    Each    Cost
  Adams       2011          1  $38.00  $38.00

Books
  School  Edition  Owned  Received  Bought  Sent  In classes  Unusable  Left over
  Adams   2011        27         0       1     0          28         0          0
  Baker   2011        35         0       0     0          30         0          5
  Total               62         0       1     0          58         0          5

Costs
  Plan  Shipping   Trips  Purchases   Total
  New      $0.00   $0.00     $38.00  $38.00
  Old      $1.89  $42.35      $0.00  $44.24

No valid plan costs less than the new one.
The old plan is valid too. The new one saves $6.24.
