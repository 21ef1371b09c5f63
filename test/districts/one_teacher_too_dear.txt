Classes
  School   Class  Edition  Copies
  East 0   P0     2011         25
  East 0   P1     2011         20
  West 0   P0     2016         20
  West 0   P1     2016         27
  East 1   P0     2011         25
  East 1   P1     2011         20
  West 1   P0     2016         20
  West 1   P1     2016         27
  East 2   P0     2011         25
  East 2   P1     2011         20
  West 2   P0     2016         20
  West 2   P1     2016         27
  East 3   P0     2011         25
  East 3   P1     2011         20
  West 3   P0     2016         20
  West 3   P1     2016         27
  East 4   P0     2011         25
  East 4   P1     2011         20
  West 4   P0     2016         20
  West 4   P1     2016         27
  East 5   P0     2011         25
  East 5   P1     2011         20
  West 5   P0     2016         20
  West 5   P1     2016         27
  East 6   P0     2011         25
  East 6   P1     2011         20
  West 6   P0     2016         20
  West 6   P1     2016         27
  East 7   P0     2011         25
  East 7   P1     2011         20
  West 7   P0     2016         20
  West 7   P1     2016         27
  East 8   P0     2011         25
  East 8   P1     2011         20
  West 8   P0     2016         20
  West 8   P1     2016         27
  East 9   P0     2011         25
  East 9   P1     2011         20
  West 9   P0     2016         20
  West 9   P1     2016         27
  East 10  P0     2011         25
  East 10  P1     2011         20
  West 10  P0     2016         20
  West 10  P1     2016         27
  East 11  P0     2011         25
  East 11  P1     2011         20
  West 11  P0     2016         20
  West 11  P1     2016         27
  East 12  P0     2011         25
  East 12  P1     2011         20
  West 12  P0     2016         20
  West 12  P1     2016         27
  East 13  P0     2011         25
  East 13  P1     2011         20
  West 13  P0     2016         20
  West 13  P1     2016         27
  East 14  P0     2011         25
  East 14  P1     2011         20
  West 14  P0     2016         20
  West 14  P1     2016         27
  East 15  P0     2011         25
  East 15  P1     2011         20
  West 15  P0     2016         20
  West 15  P1     2016         27
  East 16  P0     2011         25
  East 16  P1     2011         20
  West 16  P0     2016         20
  West 16  P1     2016         27
  East 17  P0     2011         25
  East 17  P1     2011         20
  West 17  P0     2016         20
  West 17  P1     2016         27
  East 18  P0     2011         25
  East 18  P1     2011         20
  West 18  P0     2016         20
  West 18  P1     2016         27
  East 19  P0     2011         25
  East 19  P1     2011         20
  West 19  P0     2016         20
  West 19  P1     2016         27
  New      P0     2022         25
  Adams    P0     2011         25
  Adams    P1     2022         26

Packing list for East 0
  Send to  Edition  Copies   Each   Cost
  West 0   2016         20  $0.00  $0.00

Packing list for West 0
  Send to  Edition  Copies   Each   Cost
  East 0   2011         20  $0.00  $0.00

Packing list for East 1
  Send to  Edition  Copies   Each   Cost
  West 1   2016         20  $0.00  $0.00

Packing list for West 1
  Send to  Edition  Copies   Each   Cost
  East 1   2011         20  $0.00  $0.00

Packing list for East 2
  Send to  Edition  Copies   Each   Cost
  West 2   2016         20  $0.00  $0.00

Packing list for West 2
  Send to  Edition  Copies   Each   Cost
  East 2   2011         20  $0.00  $0.00

Packing list for East 3
  Send to  Edition  Copies   Each   Cost
  West 3   2016         20  $0.00  $0.00

Packing list for West 3
  Send to  Edition  Copies   Each   Cost
  East 3   2011         20  $0.00  $0.00

Packing list for East 4
  Send to  Edition  Copies   Each   Cost
  West 4   2016         20  $0.00  $0.00

Packing list for West 4
  Send to  Edition  Copies   Each   Cost
  East 4   2011         20  $0.00  $0.00

Packing list for East 5
  Send to  Edition  Copies   Each   Cost
  West 5   2016         20  $0.00  $0.00

Packing list for West 5
  Send to  Edition  Copies   Each   Cost
  East 5   2011         20  $0.00  $0.00

Packing list for East 6
  Send to  Edition  Copies   Each   Cost
  West 6   2016         20  $0.00  $0.00

Packing list for West 6
  Send to  Edition  Copies   Each   Cost
  East 6   2011         20  $0.00  $0.00

Packing list for East 7
  Send to  Edition  Copies   Each   Cost
  West 7   2016         20  $0.00  $0.00

Packing list for West 7
  Send to  Edition  Copies   Each   Cost
  East 7   2011         20  $0.00  $0.00

Packing list for East 8
  Send to  Edition  Copies   Each   Cost
  West 8   2016         20  $0.00  $0.00

Packing list for West 8
  Send to  Edition  Copies   Each   Cost
  East 8   2011         20  $0.00  $0.00

Packing list for East 9
  Send to  Edition  Copies   Each   Cost
  West 9   2016         20  $0.00  $0.00

Packing list for West 9
  Send to  Edition  Copies   Each   Cost
  East 9   2011         20  $0.00  $0.00

Packing list for East 10
  Send to  Edition  Copies   Each   Cost
  West 10  2016         20  $0.00  $0.00

Packing list for West 10
  Send to  Edition  Copies   Each   Cost
  East 10  2011         20  $0.00  $0.00

Packing list for East 11
  Send to  Edition  Copies   Each   Cost
  West 11  2016         20  $0.00  $0.00

Packing list for West 11
  Send to  Edition  Copies   Each   Cost
  East 11  2011         20  $0.00  $0.00

Packing list for East 12
  Send to  Edition  Copies   Each   Cost
  West 12  2016         20  $0.00  $0.00

Packing list for West 12
  Send to  Edition  Copies   Each   Cost
  East 12  2011         20  $0.00  $0.00

Packing list for East 13
  Send to  Edition  Copies   Each   Cost
  West 13  2016         20  $0.00  $0.00

Packing list for West 13
  Send to  Edition  Copies   Each   Cost
  East 13  2011         20  $0.00  $0.00

Packing list for East 14
  Send to  Edition  Copies   Each   Cost
  West 14  2016         20  $0.00  $0.00

Packing list for West 14
  Send to  Edition  Copies   Each   Cost
  East 14  2011         20  $0.00  $0.00

Packing list for East 15
  Send to  Edition  Copies   Each   Cost
  West 15  2016         20  $0.00  $0.00

Packing list for West 15
  Send to  Edition  Copies   Each   Cost
  East 15  2011         20  $0.00  $0.00

Packing list for East 16
  Send to  Edition  Copies   Each   Cost
  West 16  2016         20  $0.00  $0.00

Packing list for West 16
  Send to  Edition  Copies   Each   Cost
  East 16  2011         20  $0.00  $0.00

Packing list for East 17
  Send to  Edition  Copies   Each   Cost
  West 17  2016         20  $0.00  $0.00

Packing list for West 17
  Send to  Edition  Copies   Each   Cost
  East 17  2011         20  $0.00  $0.00

Packing list for East 18
  Send to  Edition  Copies   Each   Cost
  West 18  2016         20  $0.00  $0.00

Packing list for West 18
  Send to  Edition  Copies   Each   Cost
  East 18  2011         20  $0.00  $0.00

Packing list for East 19
  Send to  Edition  Copies   Each   Cost
  West 19  2016         20  $0.00  $0.00

Packing list for West 19
  Send to  Edition  Copies   Each   Cost
  East 19  2011         20  $0.00  $0.00

Packing list for Store
  Send to  Edition  Copies   Each   Cost
  New      2022          1  $0.00  $0.00

Purchases
  None.

Books
  School   Edition  Owned  Received  Bought  Sent  In classes  Unusable  Left over
  East 0   2011        25        20       0     0          45         0          0
  East 0   2016        20         0       0    20           0         0          0
  West 0   2011        20         0       0    20           0         0          0
  West 0   2016        27        20       0     0          47         0          0
  East 1   2011        25        20       0     0          45         0          0
  East 1   2016        20         0       0    20           0         0          0
  West 1   2011        20         0       0    20           0         0          0
  West 1   2016        27        20       0     0          47         0          0
  East 2   2011        25        20       0     0          45         0          0
  East 2   2016        20         0       0    20           0         0          0
  West 2   2011        20         0       0    20           0         0          0
  West 2   2016        27        20       0     0          47         0          0
  East 3   2011        25        20       0     0          45         0          0
  East 3   2016        20         0       0    20           0         0          0
  West 3   2011        20         0       0    20           0         0          0
  West 3   2016        27        20       0     0          47         0          0
  East 4   2011        25        20       0     0          45         0          0
  East 4   2016        20         0       0    20           0         0          0
  West 4   2011        20         0       0    20           0         0          0
  West 4   2016        27        20       0     0          47         0          0
  East 5   2011        25        20       0     0          45         0          0
  East 5   2016        20         0       0    20           0         0          0
  West 5   2011        20         0       0    20           0         0          0
  West 5   2016        27        20       0     0          47         0          0
  East 6   2011        25        20       0     0          45         0          0
  East 6   2016        20         0       0    20           0         0          0
  West 6   2011        20         0       0    20           0         0          0
  West 6   2016        27        20       0     0          47         0          0
  East 7   2011        25        20       0     0          45         0          0
  East 7   2016        20         0       0    20           0         0          0
  West 7   2011        20         0       0    20           0         0          0
  West 7   2016        27        20       0     0          47         0          0
  East 8   2011        25        20       0     0          45         0          0
  East 8   2016        20         0       0    20           0         0          0
  West 8   2011        20         0       0    20           0         0          0
  West 8   2016        27        20       0     0          47         0          0
  East 9   2011        25        20       0     0          45         0          0
  East 9   2016        20         0       0    20           0         0          0
  West 9   2011        20         0       0    20           0         0          0
  West 9   2016        27        20       0     0          47         0          0
  East 10  2011        25        20       0     0          45         0          0
  East 10  2016        20         0       0    20           0         0          0
  West 10  2011        20         0       0    20           0         0          0
  West 10  2016        27        20       0     0          47         0          0
  East 11  2011        25        20       0     0          45         0          0
  East 11  2016        20         0       0    20           0         0          0
  West 11  2011        20         0       0    20           0         0          0
  West 11  2016        27        20       0     0          47         0          0
  East 12  2011        25        20       0     0          45         0          0
  East 12  2016        20         0       0    20           0         0          0
  West 12  2011        20         0       0    20           0         0          0
  West 12  2016        27        20       0     0          47         0          0
  East 13  2011        25        20       0     0          45         0          0
  East 13  2016        20         0       0    20           0         0          0
  West 13  2011        20         0       0    20           0         0          0
  West 13  2016        27        20       0     0          47         0          0
  East 14  2011        25        20       0     0          45         0          0
  East 14  2016        20         0       0    20           0         0          0
  West 14  2011        20         0       0    20           0         0          0
  West 14  2016        27        20       0     0          47         0          0
  East 15  2011        25        20       0     0          45         0          0
  East 15  2016        20         0       0    20           0         0          0
  West 15  2011        20         0       0    20           0         0          0
  West 15  2016        27        20       0     0          47         0          0
  East 16  2011        25        20       0     0          45         0          0
  East 16  2016        20         0       0    20           0         0          0
  West 16  2011        20         0       0    20           0         0          0
  West 16  2016        27        20       0     0          47         0          0
  East 17  2011        25        20       0     0          45         0          0
  East 17  2016        20         0       0    20           0         0          0
  West 17  2011        20         0       0    20           0         0          0
  West 17  2016        27        20       0     0          47         0          0
  East 18  2011        25        20       0     0          45         0          0
  East 18  2016        20         0       0    20           0         0          0
  West 18  2011        20         0       0    20           0         0          0
  West 18  2016        27        20       0     0          47         0          0
  East 19  2011        25        20       0     0          45         0          0
  East 19  2016        20         0       0    20           0         0          0
  West 19  2011        20         0       0    20           0         0          0
  West 19  2016        27        20       0     0          47         0          0
  New      2022        24         1       0     0          25         0          0
  Store    2022         1         0       0     1           0         0          0
  Adams    2011        25         0       0     0          25         0          0
  Adams    2022        40         0       0     0          26         0         14
  Total             1,930       801       0   801       1,916         0         14

Costs
  Plan  Shipping  Purchases    Total
  New      $0.00      $0.00    $0.00
  Old    $134.25      $0.00  $134.25

No valid plan that keeps teachers' classes together costs less.
The old plan isn't valid, so its cost sets no limit:
  P1 at West 2 gets a mix of editions.
  P1 at West 3 gets a mix of editions.
  P1 at West 4 gets a mix of editions.
  P1 at West 5 gets a mix of editions.
  P1 at West 6 gets a mix of editions.
  P1 at West 7 gets a mix of editions.
  P1 at West 8 gets a mix of editions.
  P1 at West 9 gets a mix of editions.
  P1 at West 10 gets a mix of editions.
  P1 at West 11 gets a mix of editions.
  And 12 more.
Evans at Adams has more than one edition.
