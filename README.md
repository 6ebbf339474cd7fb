# Wax Model Charge Calculator

This command tells a foundry worker how much bronze to melt for a sculpture. That weight is called
the charge. You give it the wax model as a mesh of triangles, in the text form of STL. It finds the
model's volume, subtracts the cores that keep the casting hollow, and adds the channels that feed
it. Then it allows for shrinkage and for the metal that's lost in melting, and shows its working.

A short pour ruins the piece, so the command refuses a job that it can see is unsound, and says why.
It can't see everything. Read [Limits](#limits) before you rely on a charge.

## Running it

From the top of the project, build the command and run it on the example. This is a pyramid with one
core and two sprues, which are feed channels.

    stet build
    tmp/main examples/pyramid.stl --units mm --density 8.8g/cm3 --shrinkage 4.5% --melt-loss 5% \
      --core examples/core.stl --sprue 120x10 --sprue 80x6

That prints:

    The model measures 120 x 120 x 150 mm.

    Wax model       examples/pyramid.stl, 6 triangles  720.000  cm3
    - Core          examples/core.stl, 6 triangles     416.667  cm3
    = Casting                                          303.333  cm3
    + Sprue         120 mm long, 10 mm across            9.425  cm3
    + Sprue         80 mm long, 6 mm across              2.262  cm3
    = To fill                                          315.020  cm3
    With shrinkage  / (100% - 4.5%)                    329.864  cm3
    Weight to pour  x 8.8 g/cm3                          2.903  kg
    With melt loss  / (100% - 5%)                        3.056  kg

    Charge: 3.056 kg

The casting is the model less all its cores. Each core is subtracted whole, so give only the part
that displaces wax. If the wax is meshed with its hollow, don't give the core that fills it as well.

### Options

| Option | Meaning |
|-|-|
| `--units` | This is required. It's `mm`, `cm`, `m` or `in`, for every mesh, core and channel. |
| `--density` | This is required. It's that of the solid alloy, with its unit, as in `8.8g/cm3`, `8800kg/m3` or `0.318lb/in3`. It has to be from 1 g/cm3 to 25 g/cm3, in whatever unit, and both ends are good. |
| `--shrinkage` | This is required, with its `%`. It's the share of its **volume** that the metal loses as it cools. A linear 1.5% is about 4.5%. |
| `--melt-loss` | This is required, with its `%`. It's the share of the charge that's lost in melting. |
| `--core FILE` | This is a core's mesh, in its place in the model's coordinates. Repeat it for more. |
| `--core-volume N` | This is a core's volume, in cubic `--units`. Repeat it for more. |
| `--sprue SIZE` | This is a round channel that feeds one copy of the model. Repeat it for more. |
| `--copies COUNT` | This is how many copies you pour together, and is 1 by default. Each has all the cores, core volumes and sprues. |
| `--runner SIZE` | This is a round channel that the copies share, so it isn't multiplied by them. Repeat it for more. |
| `--cup SIZE` | This is the pouring cup, which is also shared. It takes no count. |
| `--crucible WEIGHT` | This is the most that you can melt. It has its own unit, whatever `--weight-units` says, as in `30kg`, `500g` or `60lb`. |
| `--weight-units` | The charge is given in `kg` by default, or in `g` or `lb`. It's rounded up to three places. |
| `--scale-step STEP` | This is the step that your scale reads in, as a plain number of `--weight-units`, such as `0.05` or `20`. It's above 0 and in whole thousandths, so `0.2500` is good and `0.0015` isn't. |

A size is `[COUNT@]LENGTHxDIAMETER[toDIAMETER]`, as in `120x10`, `120x14to10` or `4@80x6`. Two
diameters, in either order, make a cut-off cone of pi x length x (a² + ab + b²) / 12. Lengths and
diameters are above 0, and a count is a whole number in digits, from 1 to 1000.

### Exit codes

| Code | Meaning |
|-|-|
| 0 | The report was written. A warning doesn't change the charge or the exit code. |
| 1 | A mesh or the job was refused. |
| 2 | An option was wrong, or a file couldn't be opened. |
| 3 | The report couldn't be written. |
| 141 | The report couldn't be written because its reader went away. |

### A whole tree

A tree is all that's poured at once: the copies with their sprues, the runners and the cup.

    tmp/main examples/pyramid.stl --units mm --density 8.8g/cm3 --shrinkage 4.5% --melt-loss 5% \
      --core examples/core.stl --sprue 120x14to10 --sprue 4@80x6 --copies 4 \
      --runner 200x25to18 --runner 2@90x15 --cup 80x90to30 --crucible 20kg

That prints:

    The model measures 120 x 120 x 150 mm.

    Wax model       examples/pyramid.stl, 6 triangles   720.000  cm3
    - Core          examples/core.stl, 6 triangles      416.667  cm3
    = Casting                                           303.333  cm3
    + Sprue         120 mm long, 14 to 10 mm across      13.697  cm3
    + Sprue         4, each 80 mm long, 6 mm across       9.048  cm3
    = Each copy                                         326.078  cm3
    All copies      x 4                                1304.314  cm3
    + Runner        200 mm long, 25 to 18 mm across      73.251  cm3
    + Runner        2, each 90 mm long, 15 mm across     31.809  cm3
    + Cup           80 mm long, 90 to 30 mm across      245.044  cm3
    = To fill                                          1654.418  cm3
    With shrinkage  / (100% - 4.5%)                    1732.375  cm3
    Weight to pour  x 8.8 g/cm3                          15.245  kg
    With melt loss  / (100% - 5%)                        16.048  kg

    Charge: 16.048 kg
    Crucible: 20 kg, room for 5 copies

Shrinkage and melt loss apply to everything, and the charge is rounded up once, for the whole tree.

A tree fits if its charge, as printed, weighs no more than the crucible holds. The room is the most
copies that would fit with the same runners and cup, even above 1000, or 0 if not even one does. With
`--crucible 10kg`, this tree gets no report, exit code 1 and this error. Any other error comes first.

    waxcharge: the tree needs 16.048 kg, but the crucible holds 10 kg, which is room for 2 copies

### A charge that your scale can weigh

With `--scale-step 0.05`, the first job above ends like this, and its other rows keep their figures:

    With melt loss  / (100% - 5%)                        3.056  kg
    For the scale   in steps of 0.05 kg                  3.100  kg

    Charge: 3.100 kg

The charge is rounded up to a whole number of steps, once, for the whole tree. One that's already on
a step stays there, and one that's under a single step becomes one step.

That's the metal that you melt, so it's what has to fit the crucible, and what a refusal says the
tree needs. The room is worked with the same step. So a step can cost you room, or get a tree refused
that would fit without it.

## How meshes are judged

A mesh has to be watertight, which means that each edge joins exactly two triangles that face the
same way. If it isn't, it's refused, with the ends and the line numbers of every bad edge. Two
vertices match if their coordinates are the same when rounded to nine decimal places. A triangle
with two corners at one point is collapsed, and is left out first. The report counts those.

A mesh may have several closed surfaces, and these words tell them apart:

- A **piece** faces the same way as the largest surface, and its volume is added. Where pieces
  overlap, that volume is counted twice, so the report warns of a mesh that has several.
- A **hollow** faces the other way, lies in solid material and touches no other surface. Its volume
  is subtracted. Any other surface that faces that way gets its mesh refused.
- A **scrap** encloses exactly nothing, as two triangles back to back do. It isn't a piece.
- A **fold** is the part of a surface that's inside out, where that surface passes through itself.

A job is refused if its cores would use up the whole model. The report warns of a core that reaches
outside the model's bounding box.

### Misplaced volume

Volume is misplaced when it's subtracted where there's no wax left to take. That happens where a
core is outside the wax or in its hollow, where a core overlaps itself or another, and where the
model has a fold. A fold is misplaced even if another piece covers it, and it counts once. Hollows,
and sound pieces that overlap, aren't misplaced.

Misplaced volume is added up over one casting, whatever the tree. If it's more than a thousandth of
the casting, the job is refused, with the largest faults and their files. Cores that lie flush with
the wax, or only touch each other, are accepted.

The amount is an estimate. It comes from a grid of rays through each mesh's bounding box, about a
two-hundredth of the box's width and depth apart. Scraps are left out of that box, and change
nothing that's found.

## Limits

### An accepted job can pour short

- Misplaced cores can leave it short by a thousandth of the casting. A fold in the model is
  subtracted when it should be added, so that can leave it short by **two thousandths**, or 20 g in
  10 kg. Whatever the estimate misses comes on top.
- A separate surface that lies clear inside other wax and faces inward is subtracted as a hollow,
  **however large it is**, even if you meant it to be solid. That goes for a twisted one too, if
  more of its volume faces inward than outward. The model's row counts the hollows, so check that
  count.
- A fold that's buried in the wax of its own piece can't be told from a hollow either. It's
  subtracted however large it is, and the report shows no sign of it.
- A `--core-volume` has no place, so it's taken on trust. If it's too large, the pour is short by
  all of the excess.
- A file that's cut off between two of its `solid` blocks is measured as if it were whole.

### The charge can be more than you need

- Pieces of the model that overlap are counted twice, with a warning.
- A hollow whose surface faces outward is taken for a piece and added, with only that warning of
  overlap.
- A single surface that runs into itself counts that wax twice, with no warning.
- A fold in a core lessens what that core subtracts.

### The estimate of misplaced volume can be wrong

It has no guaranteed accuracy. On the shapes in the tests it's within 3%, so even there a job that's
this near the limit may go either way.

- A fault that's narrower than the space between two rays can be missed, or be counted too large and
  get a sound job refused. That matters most when a file's pieces are small and far apart: a 10 mm
  piece that's 5 m from the rest can be missed entirely. Give such cores a file each.
- A long spike spreads the rays in the same way. So does a scrap that rounding has left not quite
  flat, which is a piece, and is warned of as one.
- A thin sheet that lies along the rays can also be missed or be counted too large. The rays lean,
  so this can't happen on a face that's square to an axis.
- A long, slender, tilted core is judged less closely than 3%. Of 30 poses of a 6 mm core that was
  2 m long, 2 were refused with half a thousandth sticking out, and 7 were accepted with 1.1
  thousandths.
- A small piece's refusal can give the amount as "about 0.000 cm3".

### Some jobs take a lot of time or memory

- Two million small triangles take 5 to 7 s and 750 MB.
- A hollow mesh of long, thin triangles is slower. A tilted drum of 32,000 takes 4 s, and twice as
  many take four times as long. The same goes for 100 broad cores whose bounding boxes all meet.
- A mesh of many layers takes about 2 MB for each, which is 1 GB for 500 plates.

## What's proved

These hold for the numbers as they were read, to nine places, in any run that doesn't crash.

**The proofs take the casting to be the model's measured volume, less all the cores'.** It isn't
proved that this is the wax that you really have, and [Limits](#limits) says how the two can differ.

**The charge**

- What's left of the printed charge after melt loss and shrinkage fills every copy, sprue and runner
  and the cup. The charge is a whole number of steps, and a step less wouldn't fill them. Without
  `--scale-step`, a step is a thousandth of a unit. The charge is never zero.
- The charge is worked from the options that were read and from every mesh that they name, and the
  `Charge:` line shows exactly that figure, in the unit that was asked for. That no triangle is lost
  in reading a file is only tested.
- No report is printed if an option or any file is refused, or if the cores add up to the model or
  more. Nor is one printed unless all the meshes were searched, and the faults that were found add
  up to no more than a thousandth of the casting. Finding them is only tested.
- No charge is worked from a density below 1 g/cm3 or above 25 g/cm3, and the check of that range
  passes all those between, in any unit.
- Once the meshes are measured, a job is refused for only three reasons: cores that use up the model,
  too much misplaced volume, or a charge that's more than the crucible holds.
- Once its options are accepted, a job exits with 0 only if its report was written, and with 3 if
  writing it gave an error.
- The units have their defined sizes. Each channel's volume is rounded up, with pi as
  3.141592653589793239, and "a step less" and the room are judged by that volume.

**The crucible**

- No report gives a charge that weighs more than the crucible holds.
- The room is exact: that many copies would fit, unless it's 0, and one more wouldn't. That's the
  figure after "room for", in the report and in the text of the refusal.
- Both are judged by the charge once it's rounded up to a whole number of steps.

**The meshes**

- A mesh is refused as leaky exactly when some edge doesn't join two consistently facing triangles,
  once collapsed triangles are left out. The check finds every bad edge, and no good one.
- A mesh's volume is above zero, and follows the usual formula exactly: the sum of the signed
  tetrahedra between its triangles and the origin. Moving it without turning doesn't change that.
- A watertight mesh is split into exactly the surfaces that its shared edges make.
- A surface that faces the other way from the largest gets its mesh refused, unless it's a hollow.
  No other whole surface is ever subtracted.
- Here, a hollow is a surface that passes two exact tests: it touches no other surface, and a ray
  from one of its corners shows that it lies in material.

## What's only tested

- Good STL files, numbers and options are read whole, and bad ones are refused. A file is read whole
  or refused, whichever of its line breaks were lost.
- The report's counts are right, and so are its rows above the `Charge:` line, "For the scale" among
  them. The rows are compared with exact fractions in all the units.
- The `Crucible:` line and the crucible's refusal show the right weights. That refusal reaches
  standard error, and every other error comes before it.
- The estimate finds misplaced volume, counts no subtraction twice, and blames the right files. It's
  tried on generated cores, folds and slivers in many poses, on both sides of the limit, and on
  folds that other pieces cover.
- A scrap is told from a piece, and changes nothing that the estimate finds.
- The warnings are given when they should be.
- The figure for pi is above the true one, by less than 10^-18.
- The sum of tetrahedra is the space inside the mesh, and turning or mirroring doesn't change it.
  Where a mesh sits doesn't decide whether it's refused.
- The two tests for a hollow pick out the real ones. They're tried on boxes, tetrahedra, rings,
  nested surfaces and a ball, most of them also slanted, turned and shuffled.
- The bad edges that were found are printed, the other error messages are right, and so are exit
  codes 1, 2 and 141.

## Working on it

Start at `run` in src/main.stet, which has the order of the work. The top of src/shells.stet gives
the code's words for a mesh's surfaces. src/specs has the charge's specification, and src/proofs has
lemmas. A module's tests are beside it, and those of the whole command are in src/command, by
subject. The scripts in test/ run the built program, mostly on large inputs. NOTES.md has the rules
that must always hold.

A change has to pass `stet prove --thorough`, and then `stet test --thorough --scripts`.
