Classes
  School  Class     Edition  Copies
  Adams   Period 1  2016         26
  Adams   Period 2  2016         24
  Baker   Period 1  2011         29

Packing list for Carver
  Send to  Edition  Copies   Each    Cost
  Adams    2016         20  $1.26  $25.20

Trips
  From   To      Out  Back  Charge
  Adams  Carver    0    20  $34.94

Purchases
  None.

Books
  School  Edition  Owned  Received  Bought  Sent  In classes  Unusable  Left over
  Adams   2011         6         0       0     0           0         0          6
  Adams   2016        30        20       0     0          50         0          0
  Baker   2011        35         0       0     0          29         0          6
  Baker   2016        18         0       0     0           0         0         18
  Carver  2011        33         0       0     0           0         0         33
  Carver  2016        41         0       0    20           0         0         21
  Total              163        20       0    20          79         0         84

Costs
  Plan  Shipping   Trips  Purchases   Total
  New     $25.20  $34.94      $0.00  $60.14
  Old     $21.12  $66.90      $0.00  $88.02

No valid plan that keeps teachers' classes together costs less.
The old plan is valid too. The new one saves $27.88.
