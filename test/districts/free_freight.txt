Classes
  School    Class   Edition  Copies
  Adams     Room 1  2016         23
  Adams     Room 2  2016         26
  Adams     Room 3  2022         23
  Adams     Room 4  2016         20
  Adams     Room 5  2016         22
  Baker     Room 1  2022         23
  Baker     Room 2  2022         21
  Baker     Room 3  2022         23
  Baker     Room 4  2016         31
  Baker     Room 5  2022         28
  Carver    Room 1  2011         26
  Carver    Room 2  2022         33
  Carver    Room 3  2022         21
  Carver    Room 4  2016         20
  Carver    Room 5  2022         23
  Dewey     Room 1  2016         31
  Dewey     Room 2  2016         22
  Dewey     Room 3  2022         27
  Dewey     Room 4  2016         29
  Dewey     Room 5  2011         24
  Edison    Room 1  2022         25
  Edison    Room 2  2016         33
  Edison    Room 3  2011         28
  Edison    Room 4  2022         23
  Edison    Room 5  2016         22
  Franklin  Room 1  2016         23
  Franklin  Room 2  2022         20
  Franklin  Room 3  2016         24
  Franklin  Room 4  2022         24
  Franklin  Room 5  2016         34
  Grant     Room 1  2011         24
  Grant     Room 2  2022         20
  Grant     Room 3  2022         25
  Grant     Room 4  2022         29
  Grant     Room 5  2016         34
  Hoover    Room 1  2022         24
  Hoover    Room 2  2022         21
  Hoover    Room 3  2022         21
  Hoover    Room 4  2011         21
  Hoover    Room 5  2016         28

Packing lists
  None.

Purchases
  None.

Books
  School    Edition  Owned  Received  Bought  Sent  In classes  Unusable  Left over
  Adams     2016        91         0       0     0          91         0          0
  Adams     2022        23         0       0     0          23         0          0
  Baker     2016        31         0       0     0          31         0          0
  Baker     2022        95         0       0     0          95         0          0
  Carver    2011        26         0       0     0          26         0          0
  Carver    2016        20         0       0     0          20         0          0
  Carver    2022        77         0       0     0          77         0          0
  Dewey     2011        24         0       0     0          24         0          0
  Dewey     2016        82         0       0     0          82         0          0
  Dewey     2022        27         0       0     0          27         0          0
  Edison    2011        28         0       0     0          28         0          0
  Edison    2016        55         0       0     0          55         0          0
  Edison    2022        48         0       0     0          48         0          0
  Franklin  2016        81         0       0     0          81         0          0
  Franklin  2022        44         0       0     0          44         0          0
  Grant     2011        24         0       0     0          24         0          0
  Grant     2016        34         0       0     0          34         0          0
  Grant     2022        74         0       0     0          74         0          0
  Hoover    2011        21         0       0     0          21         0          0
  Hoover    2016        28         0       0     0          28         0          0
  Hoover    2022        66         0       0     0          66         0          0
  Total                999         0       0     0         999         0          0

Costs
  Plan  Shipping  Purchases  Total
  New      $0.00      $0.00  $0.00
  Old      $0.00      $0.00  $0.00

No valid plan costs less than the new one.
The old plan isn't valid, so its cost sets no limit:
  Room 5 at Carver gets a mix of editions.
  Room 4 at Franklin gets a mix of editions.
  Room 5 at Carver gets an edition that it doesn't accept.
  Room 4 at Franklin gets an edition that it doesn't accept.
