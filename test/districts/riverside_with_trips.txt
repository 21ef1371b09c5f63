Classes
  School  Class  Edition  Copies
  Adams   Diaz   2011         28
  Adams   Evans  2016         24
  Baker   Fong   2022         30
  Baker   Gupta  2011         26
  Carver  Hill   2016         27

Packing list for Adams
  Send to  Edition  Copies   Each   Cost
  Baker    2011          6  $1.00  $6.00

Packing list for Baker
  Send to  Edition  Copies   Each    Cost
  Adams    2016          2  $1.00   $2.00
  Carver   2016         13  $1.19  $15.47

Packing list for Carver
  Send to  Edition  Copies   Each    Cost
  Baker    2022         19  $1.19  $22.61

Trips
  From   To      Out  Back  Charge
  Adams  Baker     6     2  $31.96
  Baker  Carver   13    19  $34.18

Purchases
  Deliver to  Edition  Copies    Each     Cost
  Baker       2022          2  $94.00  $188.00

Books
  School  Edition  Owned  Received  Bought  Sent  In classes  Unusable  Left over
  Adams   2011        34         0       0     6          28         0          0
  Adams   2016        27         2       0     0          24         5          0
  Baker   2011        20         6       0     0          26         0          0
  Baker   2016        18         0       0    15           0         0          3
  Baker   2022         9        19       2     0          30         0          0
  Carver  2011         6         0       0     0           0         0          6
  Carver  2016        14        13       0     0          27         0          0
  Carver  2022        19         0       0    19           0         0          0
  Total              147        40       2    40         135         5          9

Costs
  Plan  Shipping    Trips  Purchases    Total
  New     $46.08   $66.14    $188.00  $300.22
  Old     $12.09  $101.08      $0.00  $113.17

No valid plan costs less than the new one.
The old plan isn't valid, so its cost sets no limit:
  Fong at Baker gets a mix of editions.
  Gupta at Baker gets a mix of editions.
  Hill at Carver gets a mix of editions.
  Fong at Baker gets an edition that it doesn't accept.
  Hill at Carver gets an edition that it doesn't accept.
