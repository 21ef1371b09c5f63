Classes
  School  Class  Edition  Copies
  Adams   Diaz   2011         28
  Baker   Fong   2011         25
  Carver  Hill   2011         30

Packing list for Adams
  Send to  Edition  Copies   Each    Cost
  Carver   2011         26  $2.56  $66.56

Packing list for Carver
  Send to  Edition  Copies   Each    Cost
  Baker    2011         16  $0.74  $11.84

Trips
  From   To      Out  Back   Charge
  Adams  Carver   26     0  $112.79
  Baker  Carver    0    16   $21.87

Purchases
  None.

Books
  School  Edition  Owned  Received  Bought  Sent  In classes  Unusable  Left over
  Adams   2011        60         0       0    26          28         0          6
  Baker   2011         9        16       0     0          25         0          0
  Carver  2011        20        26       0    16          30         0          0
  Total               89        42       0    42          83         0          6

Costs
  Plan  Shipping    Trips  Purchases    Total
  New     $78.40  $134.66      $0.00  $213.06
  Old     $61.28  $209.05      $0.00  $270.33

No valid plan costs less than the new one.
The old plan is valid too. The new one saves $57.27.
