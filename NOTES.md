# Notes

## Rules that must always hold
1. The metal that's left after melt loss and shrinkage fills every copy, sprue and runner, and the
   cup. No channel is ever taken as smaller than it truly is.
2. I'm never told to melt more than that takes, apart from rounding up the last digit. With a scale's
   step, the charge is instead the least whole number of steps that fills everything. Either is
   done once, for the whole tree.
3. A file or an option that can't be read gives me an error, and never a charge. A file is measured
   whole or refused, whichever of its line breaks were lost.
4. A mesh is measured only if each edge joins exactly two triangles that face the same way.
   Otherwise I'm shown every bad edge, and no good one.
5. A mesh's volume doesn't depend on where it sits.
6. The casting is the model less all its cores, each one whole, whatever is found to be misplaced.
   Cores that use up the whole model are an error, however large the rest of the tree is.
7. When more than a thousandth of one casting is found to be misplaced, I get an error and never a
   charge, whatever the tree. Volume is misplaced if it's subtracted where there's no wax left to
   take. Where two pieces of the model overlap, that wax is counted twice, so it's there for two
   cores. What's misplaced is added up over the model and all its cores, no subtraction is counted
   twice, and a scrap in any of them hides nothing.
8. A piece that's inside out never takes metal away from the rest. If only a part of it is, that
   fold in the model is misplaced, once, and adding a sound piece or a scrap never excuses it, within
   the limits that README.md gives for the estimate. A piece that covers a fold still has all of its
   own wax there for a core to take.
9. No report gives a charge that, as printed, weighs more than my crucible holds. The room is exact:
   that many copies would fit with the same runners and cup (unless it's 0), and one more wouldn't.
   With a step, both are judged by the rounded charge.
10. Once the meshes are measured, rules 6, 7 and 9 are the only reasons to refuse a job.

## Other rules
- The normals in a file are ignored. The order of a triangle's corners says which way it faces.
- All the `solid` blocks of a file make one mesh. A file that ends before its `endsolid` is refused.
- What follows `solid` or `endsolid` on its line is a name, and the two names needn't match. A file
  is refused if a name has the words `facet normal` or `endsolid`, or if a name or a normal has
  `endfacet` anywhere in it, even inside a longer word. In any case of letters, those belong to a
  part of the mesh that would be skipped. `bookendsolid` is a good name.
- A mesh that's wholly inside out is measured as if it weren't. One with no volume is refused.
- When a surface that faces the other way from the largest gets its mesh refused, the advice is to
  flip it only if it's solid, and to move it clear or merge it if it's a hollow.
- A scrap may be flat or creased. It counts in the model's size, in the triangles and in the bounding
  boxes that are warned of. A surface whose folds cancel the rest of it is no scrap.
- A `--core-volume` makes the casting smaller, and so the thousandth too.
- A surface that passes through itself is measured, unless rule 7 refuses it. A core's fold isn't
  misplaced, and it makes up for nothing that is.
- Every other error in the options, the meshes or the cores comes before rule 7's.
- Rule 7's refusal gives the largest fault first, and then each other that's over a ten-thousandth of
  the casting. Cores that overlap outside the wax are each reported as outside it.
- Rule 9's refusal gives the weight needed in `--weight-units`, and the crucible's in its own unit.
- Every mesh is checked, even after one has been refused. If any file couldn't be opened, the exit
  code is 2.
- A coordinate may be up to a billion units from zero, and any other number up to 10^27.
- An option's digits beyond the ninth place are rounded the way that asks for more metal. A
  crucible's are dropped, so one that's under a billionth of its unit is refused as 0.
- A step is written like any other number, so `5e-2` is good. It's never rounded: any digit but 0
  after its third place, however far down, gets it refused.
- A density is judged against its range as it's read, to nine places, so `0.9999999999g/cm3` is good
  and `25.0000000001g/cm3` isn't.
- Core volumes are above 0. Allowances are from 0% to under 100%.
- A count may have leading zeros, but no sign, point or exponent. The cup refuses even `1@`.
- A counted channel takes exactly as much metal as that many given one by one.
- A density or a crucible's weight may have a space before its unit.
- Giving an option twice is an error, unless README.md says that it can be repeated.
- Volumes are shown in cm3, or in in3 for a job in inches. Each row is worked from the exact result
  of the one before, and not from the rounded figure that's shown.
