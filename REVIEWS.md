# Reviews

## 2027-01-09, at 2c0a60b

### What was tried
- 1,500 districts of up to 4 schools and 8 classes, against a separate brute-force solver, with teachers, trips, ties, and prices from $0 to a billion. Every one got the fewest teachers split, then the least cost, then the fewest copies moved, and was confirmed.
- 200 districts of 5 to 15 schools with teachers, at efforts 0, 10 and 100, and districts of 1,000 schools that can supply themselves. test/audit.py found no fault in the reports of the 200.
- Odd names and numbers, repeated and misspelled fields, empty districts, and a billion students. Files that were cut short, doubled, not UTF-8, piped in or reached through a link.

No plan was invalid, no total or list of teachers was wrong, and nothing panicked. Two bugs turned up, both where some teacher has to be split.

### Bug 1: one teacher who can't be kept together gets 22 others split
**Input.** The file that this prints, at the usual effort:
```python
import json
def school(i, books, *classes):
    return {"name": f"S{i}", "latitude": 41 + i / 50, "longitude": -94,
            "books": [{"edition": e, "copies": n} for e, n in books.items()],
            "classes": [{"name": f"P{k}", "teacher": "Evans", "students": 25, "accepts": list(a)}
                        for k, a in enumerate(classes)]}
schools = [school(i, {"A": 25, "B": 25}, "AB", "AB") for i in range(40)]
schools += [school(40, {}, "D"), school(41, {"D": 24, "B": 1})]
schools += [school(42, {"A": 25, "B": 25, "C": 26}, "AC", "BC")]
prices = {"A": 38, "B": 61.5, "C": 94, "D": 61.5}
print(json.dumps({"editions": [{"name": e, "price": p} for e, p in prices.items()],
                  "freight": {"per_copy": 0.4, "per_copy_mile": 0.12}, "schools": schools}))
```

**Right answer.** Only Evans at S42 is split. The old plan isn't valid, so the only limit is going without shipping, at $1,537.50. Keeping S42 together takes $2,256 of books, but keeping the other 40 teachers together makes a plan of just $645.18. The program finds that plan itself if S42's classes name no teacher. The ticket asks for one edition "even if that takes more shipping or buying", and no rule is in the way for those 40. README.md warns that a larger district "may split more teachers than it has to", but no owner would take that to mean 23 for one.

**What it did.** It split 23 of the 41 teachers, in a plan of $340.18, which leaves nearly $1,200 of the limit unused. `--effort 1000` also splits 23.

A milder case has only 5 schools and 6 joinable teachers. With test/audit.py's helpers, it's `with_trips(with_teachers(make_district(149, 5, 1.02, (0, 0), (2, 6)), 149))`. Two teachers are split, at $248.44. Splitting only Teacher 1 at School 3 costs $1,026.41, which is within rule 11 ($1,098.25) and rule 7 ($4,375.00), and the old plan isn't valid. In 20 generated districts of 15 and 40 schools with plenty of books and no trips, I found no split teacher who could have been added.

### Bug 2: naming one teacher turns 8 seconds into 2½ minutes, where no book may move
**Input.** The file that this prints, at the usual effort. Each of its 1,000 schools has just the books that it needs, as after carrying out an earlier plan.
```python
import json
prices = {"2011": 38, "2016": 61.5, "2022": 94}
editions, schools = list(prices), []
for i in range(1000):
    sizes = [20 + (7 * i + 3 * k) % 13 for k in range(8)]
    schools.append({"name": f"S{i}", "latitude": 41 + i % 32 / 50, "longitude": -94 + i // 32 / 50,
                    "books": [{"edition": editions[k % 3], "copies": n} for k, n in enumerate(sizes)],
                    "classes": [{"name": f"P{k}", "students": n, "accepts": editions}
                                for k, n in enumerate(sizes)]})
for class_ in schools[0]["classes"][:5]:
    class_["teacher"] = "Evans"
print(json.dumps({"editions": [{"name": e, "price": p} for e, p in prices.items()],
                  "freight": {"per_copy": 0.4, "per_copy_mile": 0.12}, "schools": schools}))
```

**Right answer.** A report that moves nothing and names Evans, within seconds. Rule 8 forbids sending or buying anything, so only S0's own shelves are left to consider. README.md says that choosing whom to split "takes up to about four times as long in all".

**What it did.** It gave that report after 156 seconds, and after 148 with trips at $25 and $1.40 a mile. The same file without Evans takes 8 seconds, and `--effort 0` gives the same report, byte for byte, in 7. With 200 such schools and two teachers of four classes at each, it took 28 seconds, or 47 with trips, against under a second with no teachers.

### For the owner to decide
README.md or NOTES.md names each of these, so they aren't counted as bugs.
- **Should the limits on cost outrank keeping teachers together?** This is the open question in NOTES.md. The ticket asks for one edition even at more cost, but in the 20 districts above, 7 to 42% of joinable teachers stayed split, mostly under a valid old plan of a few hundred dollars or less. The report doesn't say why a teacher is split, or what keeping them together would cost. It can also say `No valid plan that keeps teachers' classes together costs less.` just above the names of teachers whom it split, which reads as though the plan kept all that it could.
- **A 13th class at one school lifts rules 7 and 8 for the whole district, without a word.** Ten schools with 12 classes each and exactly the books that they need paid $0.00, with 21 teachers split. After one school gained a 13th class with a choice, and the books for it, the plan cost $6,880.46 and split nobody. The report doesn't say that a plan costing nothing exists.
- **Schools with over 12 classes with a choice can be told to ship or buy for no reason.** In districts of 20 schools that had exactly the books they needed, and no teachers, five of six runs with 20 or 30 classes to a school asked for $4.20 to $76.00. All three with 13 classes asked for nothing.
