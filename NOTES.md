# Notes

## Open questions about the spec
- **Must a core lie inside the model?** The spec just subtracts cores, and one that's given as a
  volume has no position. So each is subtracted whole. A core that sticks out of the model or
  overlaps another takes away too much, and the user has to give only the part that displaces wax.
  That gets only a warning, since a core's file needn't have it in its place. If it always will, such
  a job could be refused.
- **Should a surface that passes through itself be refused?** It's watertight as the spec defines
  that, and sculpted meshes often have harmless folds, so it's measured. A part that's left inside
  out is then subtracted, and the pour is short, with only a warning. Rule 5 covers only a piece
  that's a separate surface.

## Rules that must always hold
1. The metal that's left after melt loss and shrinkage fills the casting and every sprue.
2. I'm never told to melt more than that takes, apart from rounding up the last digit.
3. A mesh is measured only if each edge joins exactly two triangles that face the same way.
   Otherwise I'm shown every bad edge, and no good one.
4. Cores that use up the whole model are an error, however large the sprues are.
5. A mesh's volume doesn't depend on where it sits, and a piece that's inside out never takes metal
   away from the rest.
6. A file or an option that can't be read gives me an error, and never a charge.

## Other rules
- Shrinkage is by volume, so the volume to fill, sprues included, is divided by `1 - shrinkage`.
- Melt loss is a share of the charge, so the weight to pour is divided by `1 - loss`.
- The normals in a file are ignored. The order of a triangle's corners says which way it faces.
- A triangle with two corners at one point is left out before edges are checked, and the report
  counts those.
- All the `solid` blocks of a file make one mesh. A file that ends before its `endsolid` is refused.
- What follows `solid` or `endsolid` on its line is a name, and the two names needn't match. A file
  is refused if a name has the words `facet normal`, `endfacet` or `endsolid`, since those belong to
  a part of the mesh that would be skipped.
- A mesh that's wholly inside out is measured as if it weren't. One with no volume is refused.
- A mesh may have several closed surfaces. Those that face the same way as the largest are added.
  One that faces the other way is subtracted as a hollow if it lies in solid material and touches no
  other surface. If not, the mesh is refused.
- A warning doesn't change the charge or the exit code. There's one for a mesh of several pieces, a
  core whose bounding box leaves the model's, and two cores whose bounding boxes meet.
- There's also a warning for a core that's out of the wax or overlaps itself, and for a part of the
  model that's inside out. Each has to come to more than about a thousandth of the casting's volume,
  so a core that's only flush with the wax gets none.
- Every mesh is checked, even after one has been refused.
- A coordinate may be up to a billion units from zero, and any other number up to 10^27.
- An option's digits beyond the ninth place are rounded the way that asks for more metal.
- Densities, core volumes and a sprue's sizes are above 0. Allowances are from 0% to under 100%.
- Giving an option twice is an error, except for cores and sprues.
- Volumes are shown in cm3, or in in3 for a job in inches. Each step is worked from the exact result
  of the one before, and not from the rounded figure that's shown.
