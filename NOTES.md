# Notes

## Open questions
- **Where is the old Python module?** It didn't come with the spec, so old/textbooks.py is a stand-in, written from the spec's description. Its grades of wear, its freight formula and the details of how it fills shortages are guesses. If the real one turns up, put it in old/ and adapt src/old_module.py, the only file that calls it.
- **Which of its stages are replaced?** We read "that stage" as filling the shortages. Python still counts the usable copies and prices the transfers, for both plans.
- **What is a "valid" old plan?** We take it to be one that keeps rules 1 to 3 below. An old plan that mixes editions may be cheaper than any valid plan, so its cost is shown but sets no limit.
- **Can every edition still be bought?** We assume so, in any quantity, at one price that includes delivery. So there is always a plan. For one that's out of print, give a price high enough to make it a last resort.
- **Is there a charge for each trip?** We assume not. A transfer is priced by the copy.

## Rules that must always hold
1. Every class gets a copy for each of its students.
2. A class's copies are all of one edition, and its teacher accepts that edition.
3. No school gives out more usable copies of an edition than it had at the start.
4. Every copy that's owned or bought ends up in a class, left over or set aside as unusable. None appears or vanishes.
5. The district never pays more than it would have under a valid old plan.
