Classes
  School  Class     Edition  Copies
  Adams   Period 1  2011         22
  Adams   Period 2  2011         28
  Baker   Period 1  2022         30

Packing list for Baker
  Send to  Edition  Copies   Each    Cost
  Adams    2011         23  $1.00  $23.00

Purchases
  None.

Books
  School  Edition  Owned  Received  Bought  Sent  In classes  Unusable  Left over
  Adams   2011        27        23       0     0          50         0          0
  Adams   2016        20         0       0     0           0         0         20
  Baker   2011        26         0       0    23           0         0          3
  Baker   2016         2         0       0     0           0         0          2
  Baker   2022        30         0       0     0          30         0          0
  Total              105        23       0    23          80         0         25

Costs
  Plan  Shipping  Purchases   Total
  New     $23.00      $0.00  $23.00
  Old      $3.00      $0.00   $3.00

No valid plan that keeps teachers' classes together costs less.
The old plan isn't valid, so its cost sets no limit:
  Period 2 at Adams gets a mix of editions.
