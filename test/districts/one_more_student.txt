Classes
  School    Class   Edition  Copies
  Adams     Room 1  2011         33
  Adams     Room 2  2016         22
  Adams     Room 3  2016         26
  Adams     Room 4  2011         20
  Adams     Room 5  2022         20
  Adams     Room 6  2016         30
  Baker     Room 1  2016         20
  Baker     Room 2  2022         24
  Baker     Room 3  2016         25
  Baker     Room 4  2022         30
  Baker     Room 5  2016         20
  Baker     Room 6  2022         27
  Carver    Room 1  2011         27
  Carver    Room 2  2011         25
  Carver    Room 3  2022         23
  Carver    Room 4  2011         23
  Carver    Room 5  2016         20
  Carver    Room 6  2016         34
  Dewey     Room 1  2022         28
  Dewey     Room 2  2022         20
  Dewey     Room 3  2022         34
  Dewey     Room 4  2022         33
  Dewey     Room 5  2016         30
  Dewey     Room 6  2016         23
  Edison    Room 1  2011         24
  Edison    Room 2  2022         33
  Edison    Room 3  2022         24
  Edison    Room 4  2016         33
  Edison    Room 5  2022         30
  Edison    Room 6  2022         27
  Franklin  Room 1  2022         34
  Franklin  Room 2  2011         26
  Franklin  Room 3  2016         23
  Franklin  Room 4  2022         26
  Franklin  Room 5  2011         20
  Franklin  Room 6  2016         29
  Grant     Room 1  2022         23
  Grant     Room 2  2022         24
  Grant     Room 3  2011         30
  Grant     Room 4  2016         27
  Grant     Room 5  2016         29
  Grant     Room 6  2016         23
  Hoover    Room 1  2016         30
  Hoover    Room 2  2016         31
  Hoover    Room 3  2022         24
  Hoover    Room 4  2022         22
  Hoover    Room 5  2022         30
  Hoover    Room 6  2022         34
  Irving    Room 1  2016         29
  Irving    Room 2  2022         27
  Irving    Room 3  2022         34
  Irving    Room 4  2016         21
  Irving    Room 5  2016         20
  Irving    Room 6  2016         25
  Jackson   Room 1  2011         22
  Jackson   Room 2  2022         27
  Jackson   Room 3  2016         29
  Jackson   Room 4  2022         33
  Jackson   Room 5  2016         23
  Jackson   Room 6  2011         27
  Keller    Room 1  2022         25
  Keller    Room 2  2016         20
  Keller    Room 3  2016         32
  Keller    Room 4  2022         34
  Keller    Room 5  2022         30
  Keller    Room 6  2011         22
  Lincoln   Room 1  2022         26
  Lincoln   Room 2  2022         29
  Lincoln   Room 3  2016         26
  Lincoln   Room 4  2022         25
  Lincoln   Room 5  2022         22
  Lincoln   Room 6  2016         30

Packing lists
  None.

Purchases
  Deliver to  Edition  Copies    Each    Cost
  Adams       2011          1  $38.00  $38.00

Books
  School    Edition  Owned  Received  Bought  Sent  In classes  Unusable  Left over
  Adams     2011        52         0       1     0          53         0          0
  Adams     2016        78         0       0     0          78         0          0
  Adams     2022        20         0       0     0          20         0          0
  Baker     2016        65         0       0     0          65         0          0
  Baker     2022        81         0       0     0          81         0          0
  Carver    2011        75         0       0     0          75         0          0
  Carver    2016        54         0       0     0          54         0          0
  Carver    2022        23         0       0     0          23         0          0
  Dewey     2016        53         0       0     0          53         0          0
  Dewey     2022       115         0       0     0         115         0          0
  Edison    2011        24         0       0     0          24         0          0
  Edison    2016        33         0       0     0          33         0          0
  Edison    2022       114         0       0     0         114         0          0
  Franklin  2011        46         0       0     0          46         0          0
  Franklin  2016        52         0       0     0          52         0          0
  Franklin  2022        60         0       0     0          60         0          0
  Grant     2011        30         0       0     0          30         0          0
  Grant     2016        79         0       0     0          79         0          0
  Grant     2022        47         0       0     0          47         0          0
  Hoover    2016        61         0       0     0          61         0          0
  Hoover    2022       110         0       0     0         110         0          0
  Irving    2016        95         0       0     0          95         0          0
  Irving    2022        61         0       0     0          61         0          0
  Jackson   2011        49         0       0     0          49         0          0
  Jackson   2016        52         0       0     0          52         0          0
  Jackson   2022        60         0       0     0          60         0          0
  Keller    2011        22         0       0     0          22         0          0
  Keller    2016        52         0       0     0          52         0          0
  Keller    2022        89         0       0     0          89         0          0
  Lincoln   2016        56         0       0     0          56         0          0
  Lincoln   2022       102         0       0     0         102         0          0
  Total              1,910         0       1     0       1,911         0          0

Costs
  Plan  Shipping  Purchases    Total
  New      $0.00     $38.00   $38.00
  Old    $196.87     $61.50  $258.37

The new plan is the cheapest that was found. A higher --effort may find a cheaper one.
The old plan isn't valid, so its cost sets no limit:
  Room 5 at Baker gets a mix of editions.
  Room 6 at Dewey gets a mix of editions.
  Room 4 at Edison gets a mix of editions.
  Room 5 at Grant gets a mix of editions.
  Room 6 at Grant gets a mix of editions.
  Room 6 at Irving gets a mix of editions.
  Room 6 at Jackson gets a mix of editions.
  Room 6 at Grant gets an edition that it doesn't accept.
  Room 4 at Edison gets an edition that it doesn't accept.
  Room 5 at Baker gets an edition that it doesn't accept.
  And 1 more.
