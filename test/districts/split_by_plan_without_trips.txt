Classes
  School  Class  Edition  Copies
  Adams   P0     2016         21
  Adams   P1     2022         26

Packing list for Baker
  Send to  Edition  Copies   Each   Cost
  Adams    2022          4  $0.61  $2.44

Trips
  From   To     Out  Back  Charge
  Adams  Baker    0     4  $27.42

Purchases
  None.

Books
  School  Edition  Owned  Received  Bought  Sent  In classes  Unusable  Left over
  Adams   2016        21         0       0     0          21         0          0
  Adams   2022        22         4       0     0          26         0          0
  Baker   2016        31         0       0     0           0         0         31
  Baker   2022        10         0       0     4           0         0          6
  Carver  2016         1         0       0     0           0         0          1
  Total               85         4       0     4          47         0         38

Costs
  Plan  Shipping   Trips  Purchases   Total
  New      $2.44  $27.42      $0.00  $29.86
  Old      $2.93  $53.39      $0.00  $56.32

No valid plan that keeps teachers' classes together costs less.
The old plan is valid too. The new one saves $26.46.
Evans at Adams has more than one edition.
