# Notes

## Open questions
None.

## Rules that must always hold
README.md defines the terms. Every cost includes the plan's trips, and a rule holds at every effort and for any number of schools unless it says otherwise.

1. Every class gets exactly one copy for each of its students. Those are all of one edition, which its teacher accepts.
2. No school gives out more usable copies of an edition than it had at the start.
3. Every copy that's owned or bought ends up in a class, left over or set aside as unusable. None appears or vanishes.
4. The plan never costs more than any of these, even if they split teachers:
   - a valid old plan
   - going without shipping
   - the plan that's made at the same effort without trip charges, once its trips are paid
5. If every school can supply all its classes from its own usable copies, nothing is sent or bought, even where freight or an edition is free.
6. Where trips are charged, every parcel travels on exactly one listed trip, no listed trip is empty, and each is charged once.
7. The district never pays more for a trip and its freight than for buying the books that it carries.
8. The report only says that no valid plan costs less, or that none which keeps teachers' classes together does, if that's so.
9. The report names every teacher who gets more than one edition, and nobody else.
10. Where no teacher is named, the plan costs no more than the cheapest in which the settled schools neither send nor receive. That's promised at the usual effort, where at most 4 other schools remain, with 8 classes in all, there are at most three editions, and no school is large.
11. No teacher is left split who could be given one edition, within rules 4 and 5, by changing only their own classes' editions and working out the shipments and purchases again. That's promised at the usual effort, without trip charges, and for up to 100 schools.

In rules 4 and 5, a large school, which has more than 12 classes that accept more than one edition, counts at the cheapest way of going without shipping that's found for it. That needn't be its best.

## Other rules
### The file
- Names are compared exactly, and can't be blank. Editions and schools have unique names, and so do the classes within a school. A `teacher` of `null` is the same as none.
- A class has at least one student, and accepts at least one edition. The order of `accepts` isn't a preference, and an edition that it names twice counts once.
- A field that isn't known is refused, so that a misspelling can't change the plan.
- A count or a price can be at most a billion. A district is also refused if a cent more than its highest price, in cents, times the square of its number of students, is above about 10^18, since the search's sums could overflow. So a price of a billion allows 3,394 students. A trip's charge counts as a price there, whether or not the plan would make that trip.

### The plan
- Every edition can be bought, in any quantity, at one price that includes delivery. For one that's out of print, give a price high enough to make it a last resort, such as $9,999.
- A class gets no spare and no teacher's copy, so add to `students` for those. An old plan that hands out spares is still valid.
- Leftover and damaged copies stay where they are, and cost nothing.
- A school only sends copies that it had at the start, so all the shipments can leave at once.
- Between plans that cost the same, the search prefers the one that sends or buys fewer copies. If several choices of editions need no shipping, the plan may have any of them.
- The same file and effort give the same plan each time.
- Where trips are charged, the report lists even one whose charge is $0.00.

### The time
- With trip charges, a district of 1,000 schools with 8 classes each and three editions takes at most about three times as long as without them. Choosing which teachers to split can take longer than that.
- If every school can supply itself, naming a teacher makes a run take at most four times as long.
