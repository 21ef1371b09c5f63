# Notes

## Open questions
- **Where is the old Python module?** It didn't come with the spec, so old/textbooks.py is a stand-in, written from the spec's description. Its grades of wear, its freight formula and the details of how it fills shortages are guesses. If the real one turns up, put it in old/ and adapt src/old_module.py, the only file that calls it.
- **Which of its stages are replaced?** We read "that stage" as filling the shortages. Python still counts the usable copies and prices the transfers, for both plans.
- **What is a "valid" old plan?** We take it to be one that keeps rules 1 to 3 below, even if it gives a class spare copies. An old plan that mixes editions may be cheaper than any valid plan, so its cost is shown but sets no limit.
- **Can every edition still be bought?** We assume so, in any quantity, at one price that includes delivery. So there is always a plan. For one that's out of print, give a price high enough to make it a last resort, such as $9,999. The highest price that's allowed, a billion, gets a district of over 3,394 students refused.
- **Is there a charge for each trip?** We assume not. A transfer is priced by the copy.
- **Is a good plan enough where the best can't be confirmed?** We assume so, since the spec only limits the cost by a valid old plan's. The file doesn't say which edition each class has now, so the search can miss a plan in which nothing moves. One district of 30 schools, each with exactly the books that it needed, was told to spend about $230 on freight. A second run, after a plan has been carried out, may also ship a few more books. If that matters, the file could name each class's present edition for the search to start from.

## Rules that must always hold
1. Every class gets a copy for each of its students.
2. A class's copies are all of one edition, and its teacher accepts that edition.
3. No school gives out more usable copies of an edition than it had at the start.
4. Every copy that's owned or bought ends up in a class, left over or set aside as unusable. None appears or vanishes.
5. The district never pays more than it would have under a valid old plan.
6. The report only says that no valid plan costs less if that's so.

## Other rules
- A class gets exactly one copy for each student, with no spare and no teacher's copy. Add to `students` for those.
- A class has at least one student, and accepts at least one edition. The order of `accepts` isn't a preference.
- Names are compared exactly. Editions and schools have unique names, and so do the classes within a school.
- A field that isn't known is refused, so that a misspelling can't change the plan.
- Leftover and damaged copies stay where they are, and cost nothing.
- A school only sends copies that it had at the start, so all the shipments can leave at once.
- Between plans that cost the same, the search prefers the one that sends or buys fewer copies.
- The same file and effort give the same plan each time.
- A count or a price can be at most a billion. A district is also refused if a cent more than its highest price, in cents, times the square of its number of students, is above about 10^18, since the search's sums could overflow.
- If any stage of the old module fails, there is no report.
