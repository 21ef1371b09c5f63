Classes
  School  Class   Edition  Copies
  Adams   Room 1  2016         25
  Baker   Room 1  2022         24

Packing list for Adams
  Send to  Edition  Copies   Each   Cost
  Baker    2022         24  $0.40  $9.60

Packing list for Baker
  Send to  Edition  Copies   Each    Cost
  Adams    2016         25  $0.40  $10.00

Purchases
  None.

Books
  School  Edition  Owned  Received  Bought  Sent  In classes  Unusable  Left over
  Adams   2016         0        25       0     0          25         0          0
  Adams   2022        25         0       0    24           0         0          1
  Baker   2016        27         0       0    25           0         0          2
  Baker   2022         0        24       0     0          24         0          0
  Total               52        49       0    49          49         0          3

Costs
  Plan  Shipping  Purchases   Total
  New     $19.60      $0.00  $19.60
  Old      $0.00      $0.00   $0.00

No valid plan costs less than the new one.
The old plan isn't valid, so its cost sets no limit:
  Room 1 at Baker gets an edition that it doesn't accept.
