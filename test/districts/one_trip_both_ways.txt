Classes
  School  Class  Edition  Copies
  Baker   Fong   2011         27
  Baker   Gupta  2016         24
  Adams   Diaz   2011         26
  Adams   Evans  2016         28

Packing list for Baker
  Send to  Edition  Copies   Each   Cost
  Adams    2011          2  $0.96  $1.92

Packing list for Adams
  Send to  Edition  Copies   Each   Cost
  Baker    2016          1  $0.96  $0.96

Trips
  From   To     Out  Back   Charge
  Baker  Adams    2     1  $110.00

Purchases
  None.

Books
  School  Edition  Owned  Received  Bought  Sent  In classes  Unusable  Left over
  Baker   2011        29         0       0     2          27         0          0
  Baker   2016        23         1       0     0          24         0          0
  Adams   2011        24         2       0     0          26         0          0
  Adams   2016        31         0       0     1          28         0          2
  Total              107         3       0     3         105         0          2

Costs
  Plan  Shipping    Trips  Purchases    Total
  New      $2.88  $110.00      $0.00  $112.88
  Old      $2.88  $110.00      $0.00  $112.88

No valid plan costs less than the new one.
The old plan is valid too. The new one saves $0.00.
