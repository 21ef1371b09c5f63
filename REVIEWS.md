# Reviews

## 2027-01-09, at 2c0a60b

### What was tried
- 1,500 districts of up to 4 schools and 8 classes, against a separate brute-force solver, with teachers, trips, ties, and prices from $0 to a billion. Every one got the fewest teachers split, then the least cost, then the fewest copies moved, and was confirmed.
- 200 districts of 5 to 15 schools with teachers, at efforts 0, 10 and 100, and districts of 1,000 schools that can supply themselves. test/audit.py found no fault in the reports of the 200.
- Odd names and numbers, repeated and misspelled fields, empty districts, and a billion students. Files that were cut short, doubled, not UTF-8, piped in or reached through a link.

No plan was invalid, no total or list of teachers was wrong, and nothing panicked. Two bugs turned up, both where some teacher has to be split.

### Bug 1: one teacher who can't be kept together gets 22 others split
**Input.** The file that this prints, at the usual effort:
```python
import json
def school(i, books, *classes):
    return {"name": f"S{i}", "latitude": 41 + i / 50, "longitude": -94,
            "books": [{"edition": e, "copies": n} for e, n in books.items()],
            "classes": [{"name": f"P{k}", "teacher": "Evans", "students": 25, "accepts": list(a)}
                        for k, a in enumerate(classes)]}
schools = [school(i, {"A": 25, "B": 25}, "AB", "AB") for i in range(40)]
schools += [school(40, {}, "D"), school(41, {"D": 24, "B": 1})]
schools += [school(42, {"A": 25, "B": 25, "C": 26}, "AC", "BC")]
prices = {"A": 38, "B": 61.5, "C": 94, "D": 61.5}
print(json.dumps({"editions": [{"name": e, "price": p} for e, p in prices.items()],
                  "freight": {"per_copy": 0.4, "per_copy_mile": 0.12}, "schools": schools}))
```

**Right answer.** Only Evans at S42 is split. The old plan isn't valid, so the only limit is going without shipping, at $1,537.50. Keeping S42 together takes $2,256 of books, but keeping the other 40 teachers together makes a plan of just $645.18. The program finds that plan itself if S42's classes name no teacher. The ticket asks for one edition "even if that takes more shipping or buying", and no rule is in the way for those 40. README.md warns that a larger district "may split more teachers than it has to", but no owner would take that to mean 23 for one.

**What it did.** It split 23 of the 41 teachers, in a plan of $340.18, which leaves nearly $1,200 of the limit unused. `--effort 1000` also splits 23.

A milder case has only 5 schools and 6 joinable teachers. With test/audit.py's helpers, it's `with_trips(with_teachers(make_district(149, 5, 1.02, (0, 0), (2, 6)), 149))`. Two teachers are split, at $248.44. Splitting only Teacher 1 at School 3 costs $1,026.41, which is within rule 11 ($1,098.25) and rule 7 ($4,375.00), and the old plan isn't valid. In 20 generated districts of 15 and 40 schools with plenty of books and no trips, I found no split teacher who could have been added.

### Bug 2: naming one teacher turns 8 seconds into 2½ minutes, where no book may move
**Input.** The file that this prints, at the usual effort. Each of its 1,000 schools has just the books that it needs, as after carrying out an earlier plan.
```python
import json
prices = {"2011": 38, "2016": 61.5, "2022": 94}
editions, schools = list(prices), []
for i in range(1000):
    sizes = [20 + (7 * i + 3 * k) % 13 for k in range(8)]
    schools.append({"name": f"S{i}", "latitude": 41 + i % 32 / 50, "longitude": -94 + i // 32 / 50,
                    "books": [{"edition": editions[k % 3], "copies": n} for k, n in enumerate(sizes)],
                    "classes": [{"name": f"P{k}", "students": n, "accepts": editions}
                                for k, n in enumerate(sizes)]})
for class_ in schools[0]["classes"][:5]:
    class_["teacher"] = "Evans"
print(json.dumps({"editions": [{"name": e, "price": p} for e, p in prices.items()],
                  "freight": {"per_copy": 0.4, "per_copy_mile": 0.12}, "schools": schools}))
```

**Right answer.** A report that moves nothing and names Evans, within seconds. Rule 8 forbids sending or buying anything, so only S0's own shelves are left to consider. README.md says that choosing whom to split "takes up to about four times as long in all".

**What it did.** It gave that report after 156 seconds, and after 148 with trips at $25 and $1.40 a mile. The same file without Evans takes 8 seconds, and `--effort 0` gives the same report, byte for byte, in 7. With 200 such schools and two teachers of four classes at each, it took 28 seconds, or 47 with trips, against under a second with no teachers.

### For the owner to decide
README.md or NOTES.md names each of these, so they aren't counted as bugs.
- **Should the limits on cost outrank keeping teachers together?** This is the open question in NOTES.md. The ticket asks for one edition even at more cost, but in the 20 districts above, 7 to 42% of joinable teachers stayed split, mostly under a valid old plan of a few hundred dollars or less. The report doesn't say why a teacher is split, or what keeping them together would cost. It can also say `No valid plan that keeps teachers' classes together costs less.` just above the names of teachers whom it split, which reads as though the plan kept all that it could.
- **A 13th class at one school lifts rules 7 and 8 for the whole district, without a word.** Ten schools with 12 classes each and exactly the books that they need paid $0.00, with 21 teachers split. After one school gained a 13th class with a choice, and the books for it, the plan cost $6,880.46 and split nobody. The report doesn't say that a plan costing nothing exists.
- **Schools with over 12 classes with a choice can be told to ship or buy for no reason.** In districts of 20 schools that had exactly the books they needed, and no teachers, five of six runs with 20 or 30 classes to a school asked for $4.20 to $76.00. All three with 13 classes asked for nothing.

## 2027-01-09, at 1319a53

### What was tried
This review looked where the first didn't. The code is the same, so bugs 1 and 2 still stand.
- 600 districts of 2 to 100 schools and 1 to 10 editions, with warehouses, schools at one address, free and $9,999 editions, and freight that's dearer than books. None panicked or took over 30 seconds. test/audit.py's checks were run on those with up to 6 editions. Only its check for needless purchases failed, in 10 where buying can be cheaper than freight, which it doesn't allow for.
- Rule 13: 300 districts without teachers got the same report, byte for byte and as quickly, as from a build of 219e7f6. Rule 11: it held between separate runs, with and without trip charges, for 300 districts with teachers.
- Carrying out a plan and running again, with teachers (30 districts), or with one class added (12).
- 3,000 schools at `--effort 0` (107 seconds), 300 editions, 150 classes to a school, and the time for confirming among 1,000 schools. Purchases were compared with a separate search, for 3 to 30 editions.
- Stray Python files and settings, an empty environment, a linked or copied program, closed streams, 12 runs at once, and a file with a byte order mark and Windows line ends.

No plan was invalid, and no total was wrong. Two bugs turned up, both where most schools have exactly the books that they need and one is short. Their districts were built by hand. The 12 generated ones with a class added had leftovers, bought nothing, and came within $21 of the best plan that I knew.

Both inputs are printed by this script, district.py, and are run at the usual effort:
```python
import json, sys
prices = {"2011": 38, "2016": 61.5, "2022": 94}
editions = list(prices)
def school(name, latitude, longitude, books, sizes, teacher=None):
    return {"name": name, "latitude": latitude, "longitude": longitude,
            "books": [{"edition": e, "copies": n} for e, n in books],
            "classes": [{"name": f"P{k}", "students": n, "accepts": editions, "teacher": teacher}
                        for k, n in enumerate(sizes)]}
schools = []
for i in range(int(sys.argv[1])):
    sizes = [20 + (7 * i + 3 * k) % 13 for k in range(8)]
    books = [(editions[k % 3], n) for k, n in enumerate(sizes)]
    schools.append(school(f"S{i}", 41 + i % 32 / 50, -94 + i // 32 / 50, books, sizes))
if sys.argv[2] == "buy":
    schools.append(school("New", 41.01, -94, [], [25]))
    schools.append(school("Store", 41.02, -94, [("2022", 25)], []))
else:
    schools.append(school("New", 41.01, -94, [("2011", 25), ("2016", 24)], [25, 25], "Evans"))
    schools.append(school("Store", 41.02, -94, [("2022", 50)], []))
print(json.dumps({"editions": [{"name": e, "price": p} for e, p in prices.items()],
                  "freight": {"per_copy": 0.4, "per_copy_mile": 0.12}, "schools": schools}))
```

### Bug 3: the only teacher is split, though keeping them together is cheaper
**Input.** `python3 district.py 60 split`. Evans at New has two classes of 25, and New has 25 copies of 2011 and 24 of 2016. Store, 0.7 miles away, has 50 copies of 2022 and no classes. The other 60 schools have just what they need, and name no teacher.

**Right answer.** Evans gets one edition, for at most $24.50, which is the freight on Store's 50 copies. No rule is in the way: the old plan isn't valid, there are no trips, and going without shipping costs $61.50. The program prints that plan itself if each class accepts only its edition in it. The ticket asks for one edition even at more cost, and here it costs less. README.md warns that it "may split a teacher who needn't be", but no owner would accept paying more for that. Unlike in bug 1, nobody has to be split, and there's only one joinable teacher.

**What it did.** It bought a copy of 2016 for $61.50, left Store's 50 copies over, and ended with `Evans at New has more than one edition.` Evans is also split with 40, 50 or 100 in place of 60, and with 60 at `--effort 1000`.

### Bug 4: it buys $950 of books, where $12.25 would bring spare ones from next door
**Input.** `python3 district.py 200 buy`. New has one class of 25 that accepts every edition, and no books. Store has 25 copies of 2022. The other 200 schools have just what they need. There are no teachers or trips.

**Right answer.** Send Store's 25 copies to New, for $12.25, and buy nothing. That differs from the printed plan in one class's edition. NOTES.md says that a good plan is enough, but this one costs 77 times as much, and lists the books that it could have used as left over. README.md allows for paying too much for freight and trips, but says that the editions are matched to the stock at any effort, and that schools "share books when that's cheaper than buying them".

**What it did.** It bought 25 copies of 2011 for $950.00, and sent nothing, at efforts 0, 100 and 400. Adding trip charges of $25 and $1.40 a mile makes the plan *cheaper*, at $38.22, since it then sends Store's copies. Smaller districts buy nothing, but pay for needless parcels: $127.14 with 20 in place of 200, $419.67 with 60, and $855.36 with 100. With 120 it's $756.67 at efforts 0, 100 and 1000 alike, though the report suggests a higher effort.

### For the owner to decide
These fall within gaps that README.md names, so they aren't counted as bugs.
- **Running again after carrying out a plan can split more teachers.** In one of the 30 districts, the first plan split 8, and the second split 9 on the shelves that the first had left. It's `with_teachers(make_district(8, 15, 1.5, class_counts=(4, 12)), 8)` with test/audit.py's helpers, at `--effort 10`. No books move, so nothing in the report shows that the earlier choice was better.
- **With many editions, it buys more than it has to.** For 15 schools with 30 editions, of which each class accepts three, it asked for $7,279.83 where $6,471.10 would do. With all but one of those priced at $9,999 as a last resort, it asked for $23,328.31 where $16,529.72 would do. With 3 to 8 editions, the separate search found no cheaper plan.
