Classes
  School  Class  Edition  Copies
  Adams   Diaz   2011         28
  Adams   Evans  2016         24
  Baker   Fong   2011         26
  Carver  Gupta  2016         27
  Dunbar  Hill   2016         25
  Dunbar  Ito    2022         26

Packing list for Dunbar
  Send to  Edition  Copies   Each   Cost
  Adams    2011          8  $1.15  $9.20
  Adams    2016          3  $1.15  $3.45

Trips
  From   To      Out  Back  Charge
  Adams  Dunbar    0    11  $33.72

Purchases
  None.

Books
  School  Edition  Owned  Received  Bought  Sent  In classes  Unusable  Left over
  Adams   2011        20         8       0     0          28         0          0
  Adams   2016        21         3       0     0          24         0          0
  Baker   2011        34         0       0     0          26         0          8
  Carver  2016        30         0       0     0          27         0          3
  Dunbar  2011        27         0       0     8           0         0         19
  Dunbar  2016        33         0       0     3          25         0          5
  Dunbar  2022        26         0       0     0          26         0          0
  Total              191        11       0    11         156         0         35

Costs
  Plan  Shipping   Trips  Purchases   Total
  New     $12.65  $33.72      $0.00  $46.37
  Old     $11.03  $61.14      $0.00  $72.17

No valid plan costs less than the new one.
The old plan isn't valid, so its cost sets no limit:
  Diaz at Adams gets a mix of editions.
  Evans at Adams gets a mix of editions.
  Evans at Adams gets an edition that it doesn't accept.
