Classes
  School  Class     Edition  Copies
  Adams   Period 1  2011         21
  Adams   Period 2  2011         24
  Adams   Period 3  2016         22
  Adams   Period 4  2022         19
  Adams   Period 5  2022         18
  Baker   Period 1  2022         25
  Baker   Period 2  2022         27

Packing list for Baker
  Send to  Edition  Copies   Each    Cost
  Adams    2022         17  $1.00  $17.00

Purchases
  None.

Books
  School  Edition  Owned  Received  Bought  Sent  In classes  Unusable  Left over
  Adams   2011        45         0       0     0          45         0          0
  Adams   2016        22         0       0     0          22         0          0
  Adams   2022        20        17       0     0          37         0          0
  Baker   2016        26         0       0     0           0         0         26
  Baker   2022        70         0       0    17          52         0          1
  Total              183        17       0    17         156         0         27

Costs
  Plan  Shipping  Purchases   Total
  New     $17.00      $0.00  $17.00
  Old     $17.00      $0.00  $17.00

No valid plan that keeps teachers' classes together costs less.
The old plan is valid too. The new one saves $0.00.
Ortiz at Adams has more than one edition.
Diaz at Adams has more than one edition.
