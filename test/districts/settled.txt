Classes
  School    Class   Edition  Copies
  Adams     Room 1  2011         25
  Adams     Room 2  2022         26
  Adams     Room 3  2022         29
  Adams     Room 4  2022         26
  Adams     Room 5  2022         24
  Adams     Room 6  2022         24
  Baker     Room 1  2011         27
  Baker     Room 2  2016         26
  Baker     Room 3  2022         29
  Baker     Room 4  2022         23
  Baker     Room 5  2022         23
  Baker     Room 6  2022         28
  Carver    Room 1  2011         25
  Carver    Room 2  2022         22
  Carver    Room 3  2011         26
  Carver    Room 4  2011         20
  Carver    Room 5  2022         27
  Carver    Room 6  2016         33
  Dewey     Room 1  2011         30
  Dewey     Room 2  2016         32
  Dewey     Room 3  2022         27
  Dewey     Room 4  2016         25
  Dewey     Room 5  2011         23
  Dewey     Room 6  2022         28
  Edison    Room 1  2016         26
  Edison    Room 2  2011         30
  Edison    Room 3  2016         31
  Edison    Room 4  2022         34
  Edison    Room 5  2022         28
  Edison    Room 6  2016         29
  Franklin  Room 1  2022         28
  Franklin  Room 2  2022         27
  Franklin  Room 3  2011         22
  Franklin  Room 4  2016         27
  Franklin  Room 5  2011         26
  Franklin  Room 6  2011         33
  Grant     Room 1  2022         32
  Grant     Room 2  2022         22
  Grant     Room 3  2022         33
  Grant     Room 4  2016         32
  Grant     Room 5  2016         34
  Grant     Room 6  2022         25
  Hoover    Room 1  2022         23
  Hoover    Room 2  2016         34
  Hoover    Room 3  2022         29
  Hoover    Room 4  2011         27
  Hoover    Room 5  2022         32
  Hoover    Room 6  2016         24
  Irving    Room 1  2016         30
  Irving    Room 2  2022         22
  Irving    Room 3  2016         29
  Irving    Room 4  2011         34
  Irving    Room 5  2022         25
  Irving    Room 6  2016         21
  Jackson   Room 1  2022         31
  Jackson   Room 2  2011         33
  Jackson   Room 3  2016         31
  Jackson   Room 4  2022         27
  Jackson   Room 5  2016         31
  Jackson   Room 6  2022         23

Packing lists
  None.

Purchases
  None.

Books
  School    Edition  Owned  Received  Bought  Sent  In classes  Unusable  Left over
  Adams     2011        25         0       0     0          25         0          0
  Adams     2022       129         0       0     0         129         0          0
  Baker     2011        27         0       0     0          27         0          0
  Baker     2016        26         0       0     0          26         0          0
  Baker     2022       103         0       0     0         103         0          0
  Carver    2011        71         0       0     0          71         0          0
  Carver    2016        33         0       0     0          33         0          0
  Carver    2022        49         0       0     0          49         0          0
  Dewey     2011        53         0       0     0          53         0          0
  Dewey     2016        57         0       0     0          57         0          0
  Dewey     2022        55         0       0     0          55         0          0
  Edison    2011        30         0       0     0          30         0          0
  Edison    2016        86         0       0     0          86         0          0
  Edison    2022        62         0       0     0          62         0          0
  Franklin  2011        81         0       0     0          81         0          0
  Franklin  2016        27         0       0     0          27         0          0
  Franklin  2022        55         0       0     0          55         0          0
  Grant     2016        66         0       0     0          66         0          0
  Grant     2022       112         0       0     0         112         0          0
  Hoover    2011        27         0       0     0          27         0          0
  Hoover    2016        58         0       0     0          58         0          0
  Hoover    2022        84         0       0     0          84         0          0
  Irving    2011        34         0       0     0          34         0          0
  Irving    2016        80         0       0     0          80         0          0
  Irving    2022        47         0       0     0          47         0          0
  Jackson   2011        33         0       0     0          33         0          0
  Jackson   2016        62         0       0     0          62         0          0
  Jackson   2022        81         0       0     0          81         0          0
  Total              1,653         0       0     0       1,653         0          0

Costs
  Plan  Shipping  Purchases    Total
  New      $0.00      $0.00    $0.00
  Old    $137.13      $0.00  $137.13

No valid plan costs less than the new one.
The old plan isn't valid, so its cost sets no limit:
  Room 5 at Adams gets a mix of editions.
  Room 6 at Baker gets a mix of editions.
  Room 4 at Dewey gets a mix of editions.
  Room 6 at Dewey gets a mix of editions.
  Room 4 at Edison gets a mix of editions.
  Room 6 at Edison gets a mix of editions.
  Room 6 at Franklin gets a mix of editions.
  Room 6 at Grant gets a mix of editions.
  Room 6 at Irving gets a mix of editions.
  Room 4 at Jackson gets a mix of editions.
  And 9 more.
