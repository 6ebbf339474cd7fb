# Wax Model Charge Calculator

Works out how much bronze to melt for a wax model, from its mesh in text STL. It subtracts cores,
adds sprues, copies, runners and a cup, allows for shrinkage and melt loss, and shows each step. A
mesh that isn't watertight is refused, with the ends and the line numbers of every bad edge. So is a
job that takes away wax which isn't there, with the files at fault, and a tree that's too much for
the crucible.

## Running it

    stet build
    tmp/main examples/pyramid.stl --units mm --density 8.8g/cm3 --shrinkage 4.5% --melt-loss 5% \
      --core examples/core.stl --sprue 120x10 --sprue 80x6

That prints:

    The model measures 120 x 120 x 150 mm.

    Wax model       examples/pyramid.stl, 6 triangles  720.000  cm3
    - Core          examples/core.stl, 6 triangles     416.667  cm3
    = Casting                                          303.333  cm3
    + Sprue         120 mm long, 10 mm across            9.425  cm3
    + Sprue         80 mm long, 6 mm across              2.262  cm3
    = To fill                                          315.020  cm3
    With shrinkage  / (100% - 4.5%)                    329.864  cm3
    Weight to pour  x 8.8 g/cm3                          2.903  kg
    With melt loss  / (100% - 5%)                        3.056  kg

    Charge: 3.056 kg

| Option | Meaning |
|-|-|
| `--units` | Required. `mm`, `cm`, `m` or `in`, for every mesh, core and channel |
| `--density` | Required. Of the solid alloy, with its unit: `8.8g/cm3`, `8800kg/m3`, `0.318lb/in3`. It has to be from 1 g/cm3 to 25 g/cm3, in whatever unit, and both ends are good |
| `--shrinkage` | Required, with its `%`. The share of its **volume** that the metal loses as it cools. A linear 1.5% is about 4.5% |
| `--melt-loss` | Required, with its `%`. The share of the charge that's lost in melting |
| `--core FILE` | A core's mesh, in its place in the model's coordinates. Repeat it for more |
| `--core-volume N` | A core's volume, in cubic `--units`, which is taken on trust. Repeat it for more |
| `--sprue SIZE` | A round channel that feeds one copy. Repeat it for more |
| `--copies COUNT` | 1 by default. Each copy has all the cores, core volumes and sprues |
| `--runner SIZE` | A round channel that the copies share, so it isn't multiplied by them. Repeat it for more |
| `--cup SIZE` | The pouring cup, which is also shared. It takes no count |
| `--crucible WEIGHT` | The most you can melt, with its unit, whatever `--weight-units` says: `30kg`, `500g`, `60lb` |
| `--weight-units` | `kg` (the default), `g` or `lb`. The charge is rounded up to three places |
| `--scale-step STEP` | The step that your scale reads in, as a plain number of `--weight-units`: `0.05`, `20`. It's above 0 and in whole thousandths, so `0.2500` is good and `0.0015` isn't |

A size is `[COUNT@]LENGTHxDIAMETER[toDIAMETER]`, as in `120x10`, `120x14to10` or `4@80x6`. Two
diameters, in either order, make a cut-off cone of pi x length x (a² + ab + b²) / 12. Lengths and
diameters are above 0, and a count is a whole number in digits, from 1 to 1000.

Two vertices match if their coordinates are the same when rounded to nine decimal places.

Each core is subtracted whole, so give only the part that displaces wax. If the wax is meshed with
its hollow, don't give the core that fills it as well. Pieces that overlap are counted twice. The
report warns of a mesh that has several pieces, and of a core that reaches outside the model's box.
A warning doesn't change the charge or the exit code.

It exits with 1 if a mesh or the job is refused, 2 for a wrong option or a file that can't be
opened, and 3 if the report couldn't be written, or 141 if that's because its reader went away. Two
million small triangles take 5 to 7 s and 750 MB. A hollow mesh of long, thin ones is slower: a
tilted drum of 32,000 takes 4 s, and twice as many take four times as long. The same goes for 100
broad cores whose bounding boxes all meet.

## A whole tree

    tmp/main examples/pyramid.stl --units mm --density 8.8g/cm3 --shrinkage 4.5% --melt-loss 5% \
      --core examples/core.stl --sprue 120x14to10 --sprue 4@80x6 --copies 4 \
      --runner 200x25to18 --runner 2@90x15 --cup 80x90to30 --crucible 20kg

That prints:

    The model measures 120 x 120 x 150 mm.

    Wax model       examples/pyramid.stl, 6 triangles   720.000  cm3
    - Core          examples/core.stl, 6 triangles      416.667  cm3
    = Casting                                           303.333  cm3
    + Sprue         120 mm long, 14 to 10 mm across      13.697  cm3
    + Sprue         4, each 80 mm long, 6 mm across       9.048  cm3
    = Each copy                                         326.078  cm3
    All copies      x 4                                1304.314  cm3
    + Runner        200 mm long, 25 to 18 mm across      73.251  cm3
    + Runner        2, each 90 mm long, 15 mm across     31.809  cm3
    + Cup           80 mm long, 90 to 30 mm across      245.044  cm3
    = To fill                                          1654.418  cm3
    With shrinkage  / (100% - 4.5%)                    1732.375  cm3
    Weight to pour  x 8.8 g/cm3                          15.245  kg
    With melt loss  / (100% - 5%)                        16.048  kg

    Charge: 16.048 kg
    Crucible: 20 kg, room for 5 copies

Shrinkage and melt loss apply to everything, and the charge is rounded up once, for the whole tree.

A tree fits if its charge, as printed, weighs no more than the crucible holds. The room is the most
copies that would fit with the same runners and cup, even above 1000, or 0 if not even one does. With
`--crucible 10kg`, this tree gets no report, exit code 1 and this error. Any other error comes first.

    waxcharge: the tree needs 16.048 kg, but the crucible holds 10 kg, which is room for 2 copies

## A charge that your scale can weigh

With `--scale-step 0.05`, the first job above ends like this, and its other rows keep their figures:

    With melt loss  / (100% - 5%)                        3.056  kg
    For the scale   in steps of 0.05 kg                  3.100  kg

    Charge: 3.100 kg

The charge is rounded up to a whole number of steps, once, for the whole tree. One that's already on
a step stays there, and one that's under a single step becomes one step.

That's the metal that you melt, so it's what has to fit the crucible, and what a refusal says the
tree needs. The room is worked with the same step. So a step can cost you room, or get a tree refused
that would fit without it.

## Misplaced volume

Volume is misplaced when it's subtracted where there's no wax left to take: a core outside the wax
or in its hollow, a core overlapping itself or another, or a part of the model that's inside out.
It's added up over one casting (the model less all its cores), whatever the tree. If it's more than a
thousandth of that, the job is refused, with the largest faults and their files. Cores that lie flush
with the wax, or only touch each other, are accepted.

Where a piece of the model passes through itself, its inside-out part is misplaced even if another
piece covers it, and it counts once. Hollows, and sound pieces that overlap, aren't misplaced.

**How short an accepted job may pour.** Misplaced cores can leave it short by a thousandth of the
casting. A part of the model that's inside out is subtracted when it should be added, so that can
leave it short by **two thousandths**, or 20 g in 10 kg. Whatever the estimate misses comes on top.

**Buried wax that can't be told from a hollow** is subtracted as a hollow, **however large it is**:

- A separate surface that lies clear inside other wax and faces inward. That goes for a twisted one
  too, if more of its volume faces inward than outward. The model's row counts it as a hollow, so
  check that count.
- An inside-out part that's buried in the wax of its own piece. The report shows no sign of that.

**What the estimate can miss.** It follows a grid of rays through each mesh's bounding box, about
a two-hundredth of the box's width and depth apart. Scraps that enclose nothing, such as two
triangles back to back, are left out of that box, and change nothing that's found. On the shapes
tested it's within 3%, so a job that's this near the limit may go either way. It has no guaranteed
accuracy:

- A fault that's narrower than the space between two rays can be missed, or be counted too large
  and get a sound job refused. That matters most when a file's pieces are small and far apart: a
  10 mm piece that's 5 m from the rest can be missed entirely. Give such cores a file each. A long
  spike spreads the rays in the same way. So does a scrap that rounding has left not quite flat,
  which is a piece, and is warned of as one.
- So can a thin sheet that lies along the rays. The rays lean, so this can't happen on a face that's
  square to an axis.
- A `--core-volume` has no place, so nothing checks it. If it's too large, the pour is short by all
  of the excess.

## What's proved

These hold for the numbers as they were read, to nine places, in any run that doesn't crash.

**The proofs take the casting to be the model's measured volume, less all the cores'.** That it's
the wax you really have isn't proved:

- The pour is short if a core is outside the wax or overlaps another, or if a part of the model is
  inside out. Only the estimate of misplaced volume guards against those, within the limits above.
- Even the estimate doesn't see buried wax that's inside out and can't be told from a hollow.
- Wax is counted twice where the model overlaps itself, so the charge is then more than you need.

**The charge**

- What's left of the printed charge after melt loss and shrinkage fills every copy, sprue and runner
  and the cup. The charge is a whole number of steps, and a step less wouldn't fill them. Without
  `--scale-step`, a step is a thousandth of a unit. The charge is never zero.
- The charge is worked from the options that were read and from every mesh that they name, and the
  `Charge:` line shows exactly that figure, in the unit that was asked for. That no triangle is lost
  in reading a file is only tested.
- No report is printed if an option or any file is refused, or if the cores add up to the model or
  more. Nor is one printed unless all the meshes were searched, and the faults that were found add
  up to no more than a thousandth of the casting. Finding them is only tested.
- No charge is worked from a density below 1 g/cm3 or above 25 g/cm3, and the check of that range
  passes all those between, in any unit.
- Once the meshes are measured, a job is refused for only three reasons: cores that use up the model,
  too much misplaced volume, or a charge that's more than the crucible holds.
- Once its options are accepted, a job exits with 0 only if its report was written, and with 3 if
  writing it gave an error.
- The units have their defined sizes. Each channel's volume is rounded up, with pi as
  3.141592653589793239, and "a step less" and the room are judged by that volume.

**The crucible**

- No report gives a charge that weighs more than the crucible holds.
- The room is exact: that many copies would fit, unless it's 0, and one more wouldn't. That's the
  figure after "room for", in the report and in the text of the refusal.
- Both are judged by the charge once it's rounded up to a whole number of steps.

**The meshes**

- A mesh is refused as leaky exactly when some edge doesn't join two consistently facing triangles,
  once collapsed triangles are left out. The check finds every bad edge, and no good one.
- A mesh's volume is above zero, and follows the usual formula exactly: the sum of the signed
  tetrahedra between its triangles and the origin. Moving it without turning doesn't change that.
- A watertight mesh is split into exactly the surfaces that its shared edges make.
- A surface that faces the other way from the largest gets its mesh refused, unless it's a hollow.
  No other whole surface is ever subtracted.
- Here, a hollow is a surface that passes two exact tests: it touches no other surface, and a ray
  from one of its corners shows that it lies in material.

## What's only tested

- Reading STL files, numbers and options: that good ones are read whole, and bad ones are refused,
  and that a file is read whole or refused whichever of its line breaks were lost.
- The report's rows above the `Charge:` line, "For the scale" among them, which are compared with
  exact fractions in all the units, and its counts.
- The weights that are shown in the `Crucible:` line and in the crucible's refusal, that the refusal
  reaches standard error, and that every other error comes before it.
- The estimate of misplaced volume, that it counts no subtraction twice, and which files it blames.
  It's tried on drawn cores, folds and slivers in many poses, on both sides of the limit, and on
  folds that other pieces cover.
- Telling a scrap from a piece, and that a scrap changes nothing that the estimate finds.
- The warnings.
- That the figure for pi is above the true one, by less than 10^-18.
- That the sum of tetrahedra is the space inside the mesh, that turning or mirroring doesn't change
  it, and that where a mesh sits doesn't decide whether it's refused.
- That the two tests for a hollow pick out the real ones. They're tried on boxes, tetrahedra, rings,
  nested shells and a ball, most of them also slanted, turned and shuffled.
- Printing the bad edges that were found, the other error messages, and exit codes 1, 2 and 141.
