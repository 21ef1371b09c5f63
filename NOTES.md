# Notes

## Open questions
None.

## Rules that must always hold
1. Every class gets a copy for each of its students.
2. A class's copies are all of one edition, and its teacher accepts that edition.
3. No school gives out more usable copies of an edition than it had at the start.
4. Every copy that's owned or bought ends up in a class, left over or set aside as unusable. None appears or vanishes.
5. The district never pays more than it would have under a valid old plan.
6. The report only says that no valid plan costs less, or that none which keeps teachers' classes together does, if that's so.
7. The district never pays more than it would by going without shipping, where each school uses only its own usable copies and buys what it lacks, in the accepted editions that cost it least.
8. If every school can supply all its classes from its own usable copies, nothing is sent or bought, even where freight or an edition is free.
9. Where trips are charged, every parcel travels on exactly one listed trip, no listed trip is empty, and each is charged once.
10. The district never pays more for a trip and its freight than for buying the books that it carries.
11. The plan never costs more than the one made at the same effort without trip charges, once that one's trips are paid.
12. The report names every teacher who gets more than one edition, and nobody else.
13. Where no teacher is named, the plan costs no more than the cheapest in which the schools that have classes and can supply themselves neither send nor receive. That's promised at the usual effort, where at most 4 other schools remain, with 8 classes in all, there are at most three editions, and no school has more than 12 classes with a choice.
14. Without trip charges, and for up to 100 schools, no teacher is left split who could be given one edition, within the limits on cost, by changing only their own classes' editions and working out the shipments and purchases again. That's promised at the usual effort.

Every cost in these rules includes the plan's trips. A valid plan, or a way of going without shipping, needn't keep a teacher's classes together. Rules 7 and 8 hold at every effort and for any number of schools. In them, a school with more than 12 classes that accept more than one edition counts at the cheapest way of going without shipping that's found for it, which needn't be its best.

## Other rules
- old/textbooks.py is a stand-in for the old module, and stays. It counts the usable copies and prices the transfers for both plans, and only its filling of shortages is replaced.
- A valid old plan is one that keeps rules 1 to 3, even if it gives a class spare copies. An invalid one's cost is shown, but sets no limit.
- For now, every edition can be bought, in any quantity, at one price that includes delivery. For one that's out of print, give a price high enough to make it a last resort, such as $9,999. The highest price that's allowed, a billion, gets a district of over 3,394 students refused.
- A trip joins two schools, and carries every parcel between them, of all editions and in both directions. Its charge is `per_trip`, plus `per_trip_mile` for each mile one way, rounded up to a cent. Freight by the copy is paid as well, and purchases need no trip.
- The old plan moves the same books whatever trips cost and whoever the teachers are, and its trips are charged in the same way.
- If either rate for trips is above zero, the report lists every trip, even one whose charge is $0.00. If both are zero, it says nothing of trips.
- With trip charges, a district of at most 4 schools, 8 classes in all and three editions gets the cheapest plan at the usual effort, and is told so. One of 1,000 schools with 8 classes each and three editions takes at most about three times as long as without them.
- A class may name a `teacher`, which can't be blank. The same name at another school is another teacher, and a class with no `teacher`, or `null`, belongs to nobody.
- All of a teacher's classes get one edition that each of them accepts, even if that takes more shipping or buying. If they accept none in common, they're planned as though they named no teacher.
- If the plan that keeps all such teachers' classes together would break rule 5, 7, 8 or 11, the rule wins, and as many are kept together as a search can manage within it. That search takes longer, even beyond the times above. But if every school can supply itself, naming a teacher makes a run take at most four times as long.
- If any teacher has two or more classes, and all of them accept an edition in common, a confirmed plan's line is `No valid plan that keeps teachers' classes together costs less.`, even if a rule has left some of them split.
- The report ends with a line for each teacher who has more than one edition, in the order of their first classes in the file.
- A good plan is enough where the best can't be confirmed, so long as it keeps the rules above. The file doesn't name each class's present edition, so if several choices of editions need no shipping, the plan may have any of them.
- An edition that a class's `accepts` names twice counts once.
- A class gets exactly one copy for each student, with no spare and no teacher's copy. Add to `students` for those.
- A class has at least one student, and accepts at least one edition. The order of `accepts` isn't a preference.
- Names are compared exactly. Editions and schools have unique names, and so do the classes within a school.
- A field that isn't known is refused, so that a misspelling can't change the plan.
- Leftover and damaged copies stay where they are, and cost nothing.
- A school only sends copies that it had at the start, so all the shipments can leave at once. It may send its own copies on and receive others in their place.
- Between plans that cost the same, the search prefers the one that sends or buys fewer copies.
- The same file and effort give the same plan each time.
- A count or a price can be at most a billion. A district is also refused if a cent more than its highest price, in cents, times the square of its number of students, is above about 10^18, since the search's sums could overflow. A trip's charge counts as a price there, whether or not the plan would make that trip.
- If any stage of the old module fails, there is no report.
