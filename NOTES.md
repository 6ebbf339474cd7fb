# Notes

## Open questions about the spec
- **May two cores overlap where two pieces of the model do?** That wax is counted twice, so it's
  taken to be there for two cores, and the job is accepted. The pour isn't short.

## Rules that must always hold
1. The metal that's left after melt loss and shrinkage fills the casting and every sprue.
2. I'm never told to melt more than that takes, apart from rounding up the last digit.
3. A mesh is measured only if each edge joins exactly two triangles that face the same way.
   Otherwise I'm shown every bad edge, and no good one.
4. Cores that use up the whole model are an error, however large the sprues are.
5. A mesh's volume doesn't depend on where it sits, and a piece that's inside out never takes metal
   away from the rest.
6. A file or an option that can't be read gives me an error, and never a charge.
7. When more than a thousandth of the casting is found to be misplaced, I get an error and never a
   charge. Volume is misplaced if it's subtracted where there's no wax left to take. It's added up
   over the whole job, and no subtraction is counted twice.
8. Once the meshes are measured, rules 4 and 7 are the only reasons to refuse a job.
9. The casting is the model less all its cores, each one whole. What's found to be misplaced never
   changes the charge of a job that's accepted.

## Other rules
- Shrinkage is by volume, so the volume to fill, sprues included, is divided by `1 - shrinkage`.
- Melt loss is a share of the charge, so the weight to pour is divided by `1 - loss`.
- The normals in a file are ignored. The order of a triangle's corners says which way it faces.
- A triangle with two corners at one point is left out before edges are checked, and the report
  counts those.
- All the `solid` blocks of a file make one mesh. A file that ends before its `endsolid` is refused.
- What follows `solid` or `endsolid` on its line is a name, and the two names needn't match. A file
  is refused if a name has the words `facet normal`, `endfacet` or `endsolid`, since those belong to
  a part of the mesh that would be skipped.
- A mesh that's wholly inside out is measured as if it weren't. One with no volume is refused.
- A mesh may have several closed surfaces. Those that face the same way as the largest are added.
  One that faces the other way is subtracted as a hollow if it lies in solid material and touches no
  other surface. If not, the mesh is refused.
- A core's mesh must be in its place, in the model's coordinates. A `--core-volume` has no place,
  and is taken on trust, though it makes the casting smaller, and so the thousandth too.
- A surface that passes through itself is measured, unless rule 7 refuses it. A part of a core that's
  inside out subtracts nothing, so it isn't misplaced, and it makes up for nothing that is.
- Every other error in the options, the meshes or the cores comes before rule 7's.
- That refusal gives the largest fault first, and then each other that's over a ten-thousandth of
  the casting. Cores that overlap outside the wax are each reported as outside it.
- A warning doesn't change the charge or the exit code. There's one for a mesh of several pieces,
  and one for a core whose bounding box leaves the model's.
- Every mesh is checked, even after one has been refused.
- A coordinate may be up to a billion units from zero, and any other number up to 10^27.
- An option's digits beyond the ninth place are rounded the way that asks for more metal.
- Densities, core volumes and a sprue's sizes are above 0. Allowances are from 0% to under 100%.
- Giving an option twice is an error, except for cores and sprues.
- Volumes are shown in cm3, or in in3 for a job in inches. Each step is worked from the exact result
  of the one before, and not from the rounded figure that's shown.
