Classes
  School    Class   Edition  Copies
  Adams     Room 1  2011         23
  Adams     Room 2  2022         28
  Adams     Room 3  2011         20
  Baker     Room 1  2016         23
  Baker     Room 2  2022         25
  Baker     Room 3  2022         31
  Carver    Room 1  2022         23
  Carver    Room 2  2016         32
  Carver    Room 3  2022         23
  Dewey     Room 1  2016         27
  Dewey     Room 2  2022         32
  Dewey     Room 3  2016         27
  Edison    Room 1  2022         23
  Edison    Room 2  2011         28
  Edison    Room 3  2022         29
  Franklin  Room 1  2011         33
  Franklin  Room 2  2016         34
  Franklin  Room 3  2022         26
  Grant     Room 1  2016         26
  Grant     Room 2  2011         23
  Grant     Room 3  2011         28
  Hoover    Room 1  2022         26
  Hoover    Room 2  2022         25
  Hoover    Room 3  2011         32
  Irving    Room 1  2011         26
  Irving    Room 2  2022         33
  Irving    Room 3  2022         34
  Jackson   Room 1  2016         24
  Jackson   Room 2  2016         33
  Jackson   Room 3  2016         29
  Keller    Room 1  2011         32
  Keller    Room 2  2022         27
  Keller    Room 3  2016         31
  Lincoln   Room 1  2022         26
  Lincoln   Room 2  2022         25
  Lincoln   Room 3  2022         29
  Madison   Room 1  2022         32
  Madison   Room 2  2022         34
  Madison   Room 3  2022         20
  Newton    Room 1  2022         25
  Newton    Room 2  2016         34
  Newton    Room 3  2016         30
  Owens     Room 1  2016         23
  Owens     Room 2  2022         34
  Owens     Room 3  2022         33

Packing lists
  None.

Purchases
  None.

Books
  School    Edition  Owned  Received  Bought  Sent  In classes  Unusable  Left over
  Adams     2011        43         0       0     0          43         0          0
  Adams     2022        37         0       0     0          28         9          0
  Baker     2016        23         0       0     0          23         0          0
  Baker     2022        56         0       0     0          56         0          0
  Carver    2016        32         0       0     0          32         0          0
  Carver    2022        46         0       0     0          46         0          0
  Dewey     2011        20         0       0     0           0        20          0
  Dewey     2016        54         0       0     0          54         0          0
  Dewey     2022        32         0       0     0          32         0          0
  Edison    2011        28         0       0     0          28         0          0
  Edison    2022        52         0       0     0          52         0          0
  Franklin  2011        33         0       0     0          33         0          0
  Franklin  2016        34         0       0     0          34         0          0
  Franklin  2022        26         0       0     0          26         0          0
  Grant     2011        51         0       0     0          51         0          0
  Grant     2016        40         0       0     0          26        14          0
  Hoover    2011        32         0       0     0          32         0          0
  Hoover    2022        51         0       0     0          51         0          0
  Irving    2011        26         0       0     0          26         0          0
  Irving    2022        67         0       0     0          67         0          0
  Jackson   2016        93         0       0     0          86         7          0
  Keller    2011        32         0       0     0          32         0          0
  Keller    2016        31         0       0     0          31         0          0
  Keller    2022        27         0       0     0          27         0          0
  Lincoln   2022        80         0       0     0          80         0          0
  Madison   2011        13         0       0     0           0        13          0
  Madison   2022        86         0       0     0          86         0          0
  Newton    2016        64         0       0     0          64         0          0
  Newton    2022        25         0       0     0          25         0          0
  Owens     2016        23         0       0     0          23         0          0
  Owens     2022        67         0       0     0          67         0          0
  Total              1,324         0       0     0       1,261        63          0

Costs
  Plan  Shipping  Purchases    Total
  New      $0.00      $0.00    $0.00
  Old    $135.45      $0.00  $135.45

No valid plan costs less than the new one.
The old plan isn't valid, so its cost sets no limit:
  Room 3 at Baker gets a mix of editions.
  Room 3 at Irving gets a mix of editions.
  Room 3 at Newton gets a mix of editions.
  Room 3 at Owens gets a mix of editions.
  Room 3 at Irving gets an edition that it doesn't accept.
  Room 3 at Baker gets an edition that it doesn't accept.
