Classes
  School  Class  Edition  Copies
  Adams   Diaz   2016         28
  Baker   Fong   2016         30

Packing list for Adams Annex
  Send to  Edition  Copies   Each   Cost
  Adams    2016          5  $0.40  $2.00

Packing list for Baker
  Send to  Edition  Copies   Each   Cost
  Adams    2016          3  $0.96  $2.88

Trips
  From   To           Out  Back  Charge
  Adams  Adams Annex    0     5   $0.00
  Adams  Baker          0     3   $6.48

Purchases
  None.

Books
  School       Edition  Owned  Received  Bought  Sent  In classes  Unusable  Left over
  Adams        2016        20         8       0     0          28         0          0
  Adams Annex  2016         5         0       0     5           0         0          0
  Baker        2016        40         0       0     3          30         0          7
  Total                    65         8       0     8          58         0          7

Costs
  Plan  Shipping  Trips  Purchases   Total
  New      $4.88  $6.48      $0.00  $11.36
  Old      $4.88  $6.48      $0.00  $11.36

No valid plan costs less than the new one.
The old plan is valid too. The new one saves $0.00.
