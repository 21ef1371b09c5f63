Classes
  School  Class  Edition  Copies
  Adams   P0     2022         25
  Adams   P1     2016         26
  Baker   P0     2022         20
  Baker   P1     2022         23

Packing list for Baker
  Send to  Edition  Copies   Each   Cost
  Adams    2016          1  $0.99  $0.99

Packing list for Store
  Send to  Edition  Copies   Each    Cost
  Baker    2022         20  $0.79  $15.80

Purchases
  None.

Books
  School  Edition  Owned  Received  Bought  Sent  In classes  Unusable  Left over
  Adams   2016        25         1       0     0          26         0          0
  Adams   2022        25         0       0     0          25         0          0
  Baker   2016        20         0       0     1           0         0         19
  Baker   2022        23        20       0     0          43         0          0
  Store   2022        20         0       0    20           0         0          0
  Total              113        21       0    21          94         0         19

Costs
  Plan  Shipping  Purchases   Total
  New     $16.79      $0.00  $16.79
  Old     $16.79      $0.00  $16.79

No valid plan that keeps teachers' classes together costs less.
The old plan isn't valid, so its cost sets no limit:
  P1 at Adams gets a mix of editions.
Evans at Adams has more than one edition.
