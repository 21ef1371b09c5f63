Classes
  School  Class    Edition  Copies
  Adams   Room 1   2011         17
  Adams   Room 2   2016         22
  Adams   Room 3   2016         31
  Adams   Room 4   2016         30
  Adams   Room 5   2011         25
  Adams   Room 6   2016         28
  Adams   Room 7   2016         26
  Adams   Room 8   2022         32
  Adams   Room 9   2011         21
  Adams   Room 10  2011         30
  Adams   Room 11  2022         13
  Adams   Room 12  2016         16
  Baker   Room 1   2011         17
  Baker   Room 2   2016         15
  Baker   Room 3   2022         36
  Baker   Room 4   2022         23
  Baker   Room 5   2011         20
  Baker   Room 6   2022         24
  Baker   Room 7   2011         16
  Baker   Room 8   2011         27
  Baker   Room 9   2011         19
  Baker   Room 10  2011         22
  Baker   Room 11  2022         26
  Baker   Room 12  2022         23
  Carver  Room 1   2022         35
  Carver  Room 2   2016         30
  Carver  Room 3   2016         24
  Carver  Room 4   2016         29
  Carver  Room 5   2016         30
  Carver  Room 6   2011         18
  Carver  Room 7   2016         23
  Carver  Room 8   2011         12
  Carver  Room 9   2022         25
  Carver  Room 10  2011         22
  Carver  Room 11  2011         32
  Carver  Room 12  2011         28

Packing lists
  None.

Purchases
  None.

Books
  School  Edition  Owned  Received  Bought  Sent  In classes  Unusable  Left over
  Adams   2011        93         0       0     0          93         0          0
  Adams   2016       153         0       0     0         153         0          0
  Adams   2022        45         0       0     0          45         0          0
  Baker   2011       121         0       0     0         121         0          0
  Baker   2016        15         0       0     0          15         0          0
  Baker   2022       132         0       0     0         132         0          0
  Carver  2011       112         0       0     0         112         0          0
  Carver  2016       136         0       0     0         136         0          0
  Carver  2022        60         0       0     0          60         0          0
  Total              867         0       0     0         867         0          0

Costs
  Plan  Shipping  Purchases   Total
  New      $0.00      $0.00   $0.00
  Old     $48.84      $0.00  $48.84

No valid plan costs less than the new one.
The old plan isn't valid, so its cost sets no limit:
  Room 12 at Baker gets a mix of editions.
  Room 11 at Carver gets a mix of editions.
  Room 12 at Baker gets an edition that it doesn't accept.
