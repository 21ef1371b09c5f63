Classes
  School  Class     Edition  Copies
  Adams   Period 1  2016         26
  Adams   Period 2  2011         18
  Adams   Period 3  2016         25

Packing list for Baker
  Send to  Edition  Copies   Each    Cost
  Adams    2016         19  $1.00  $19.00

Purchases
  Deliver to  Edition  Copies    Each     Cost
  Adams       2016          2  $61.50  $123.00

Books
  School  Edition  Owned  Received  Bought  Sent  In classes  Unusable  Left over
  Adams   2011        20         0       0     0          18         0          2
  Adams   2016        30        19       2     0          51         0          0
  Baker   2011        30         0       0     0           0         0         30
  Baker   2016        19         0       0    19           0         0          0
  Total               99        19       2    19          69         0         32

Costs
  Plan  Shipping  Purchases    Total
  New     $19.00    $123.00  $142.00
  Old     $19.00      $0.00   $19.00

No valid plan that keeps teachers' classes together costs less.
The old plan isn't valid, so its cost sets no limit:
  Period 3 at Adams gets a mix of editions.
  Period 3 at Adams gets an edition that it doesn't accept.
