# Reviews

## 2027-01-06, at 9498aa0

Two bugs, and both give a charge that pours short, with exit code 0. Each takes an unusual file.
Every job below is run with `--units mm --density 8.8g/cm3 --shrinkage 0% --melt-loss 0%`.

### What I tried

- 600 random trees against exact fractions, in all the units, with steps, and with crucibles on the
  edge of fitting. Every charge, room and exit code was right.
- 400 random blocks with cores, some of them hollow, turned, inside out or far from the origin,
  against a count of cells. Every verdict was right, and every misplaced volume was within 3%. A thin
  rod with a core, in 300 poses, was judged rightly on both sides of the thousandth.
- Odd and repeated options, the largest and smallest numbers, odd file names, a link, a folder, an
  empty file, the same solid or core twice, other line ends, and a full or closed output.
- Size: a hollow ball of a million triangles took 4 s, 1.5 million bad edges 5 s, 8,000 hollows
  0.4 s, and 300 cores in half a million triangles 11 s.

### Bugs

**1. A part of the model that's inside out takes metal from a piece that it lies in.**

Input: one file with two closed six-sided pieces, each of 12 triangles.

- A cube from (0, 0, 0) to (100, 100, 100).
- A bar with y from 20 to 80. Its top is at z = 180, with x from 10 to 90, and faces outward. Its
  bottom is at z = 40, with x from 20 to 80, but its sides cross over: the top's x = 10 joins the
  bottom's x = 80, and the top's x = 90 joins the bottom's x = 20. So it pinches at z = 100. The
  192 cm3 above that stands on the cube, and the 108 cm3 below is inside out, within the cube.

Right answer: a refusal, as this bar gets when it's alone or beside the cube, or else at least
10.490 kg, for the 1192 cm3 of wax. README.md counts "a part of the model that's inside out" as
misplaced, and says that it can leave an accepted job short by two thousandths. This part is a tenth
of the casting, and is none of the things that the estimate is said to miss. See also rules 1 and 5
in NOTES.md.

What it did: it measured 1084 cm3 and gave `Charge: 9.540 kg`, which is 9% short. The only warning
points the wrong way: "has several pieces; if they overlap, the charge is more than you need".

**2. A solid whose line breaks were deleted is skipped without a word, if it wasn't indented.**

Input:

    { sed 's/^ *//' examples/pyramid.stl | tr -d '\n'; cat examples/core.stl; } > joined.stl

The file begins `solid pyramidfacet normal 0 0 0outer loopvertex -60 -60 0…endloopendfacetfacet`.

Right answer: a refusal, as when the line breaks become spaces, or else both solids, which is
10.003 kg. By NOTES.md, all of a file's solids make one mesh, a file with part of its mesh in a name
is refused, and one that can't be read never gives a charge (rule 6).

What it did: it measured only the second solid, 416.667 cm3, and gave `Charge: 3.667 kg` with no
warning. The same happens if the joined solid comes last, on the line of the first one's `endsolid`:
two 100 mm cubes gave 8.800 kg, and not 17.600 kg.

### For the owner to decide

README.md or NOTES.md allows each of these, but they could hurt a user.

- **A solid piece that's inside out, and buried in another, is taken for a hollow.** A 60 mm cube in
  a 100 mm one gives 6.900 kg, and not 8.800 kg. The only sign is "1 hollow" in the model's row.
- **A file that's cut off just after one of its solids is measured as if it were whole.** Two cubes
  gave half the charge. Text STL has nothing that would show the loss.
- **A `--core-volume` isn't checked.** 900000 for 90000, in a 100 mm cube, gives 0.880 kg and not
  8.008 kg, with no warning.
- **A small piece of a core that's far from the rest is missed.** With two 30 mm cubes that are 5 m
  apart along each axis, a stray 10 mm piece in their cores' file was accepted in all of 20 places.
  That's 2% short, and the warning speaks only of overlap.
- **Some meshes cost too much metal, with no warning.** A ring whose surface runs on into itself for
  a quarter turn gives 1.377 kg, and not about 1.1 kg. The bar of bug 1, given as a core, subtracts
  84 cm3, though its sound part alone has 192.
- **A hollow mesh of long, thin triangles can take minutes.** A tilted drum took 8 s with 32,000
  triangles, 32 s with 64,000, and 128 s with 128,000.
- **A small piece's refusal has no useful figure.** A 7 mm cube whose core sticks out by 0.4 mm3 is
  rightly refused, but for "about 0.000 cm3".

## 2027-01-06, a second look, at 6bdc970

No new bug. The code is the same as above, so the two bugs there still stand. The options are the
same as above too, unless others are given.

### What I tried

- 500 random leaky or sound meshes, with mixed line ends and ways of writing numbers, against my own
  count of edges. Every list of bad edges and every line number was right.
- 513 random nests of boxes that face either way, slanted and nearly a billion units from zero.
  Every verdict on hollows and islands, and every volume, was right.
- 5,225 altered copies of a file with two solids: cut at each byte, with each byte or line deleted,
  each line doubled, other separators, and other encodings. Each was read whole or refused, apart
  from the known cut between the solids.
- Pipes, a named pipe, standard input, the report piped back in, a closed or full standard error, a
  file name that isn't UTF-8, commas in numbers, and options that are empty, shortened or negated.
- Round, tapered and slender cores in over 1,000 poses, on both sides of the thousandth. Only the
  slender tubes and the turned cube below were misjudged by much.
- Size: a shuffled grid of 640,000 triangles took 1.5 s, 64,000 hollows 3 s, and 2,000 cores 13 s.

### For the owner to decide

None of these breaks a stated rule, but each could hurt a user. The first two can pour short.

- **A density in the wrong unit isn't questioned.** examples/pyramid.stl with `--density 8.8kg/m3`
  gives 0.007 kg, and not 6.336 kg. So does `8.800kg/m3`, as 8800 is written in much of Europe.
- **A flat scrap far from the model blinds the estimate, and gets no warning.** Bug 1's bar, alone
  and at a tenth of the size, is rightly refused. Add two back-to-back triangles at
  (2500, 2500, 2500), and it's accepted, as 0.084 cm3 where its sound part alone has 0.192. A scrap
  has no volume, so it isn't counted as a piece. The only sign is the size on the first line.
- **A hollow whose surface faces the wrong way is added.** A 100 mm cube with a 92 mm one inside it,
  both facing outward, gives 15.653 kg, where the hollow cube takes 1.948 kg. It does warn of overlap.
- **One refusal's advice leads to that.** Give the sound hollow cube a separate peg, from
  (40, 40, 90) to (60, 60, 150), which reaches through its wall. It's refused, and told of the hollow
  to "flip its triangles, or move it". Flipping them gives 15.864 kg, for about 2.1 kg of bronze.
- **A mesh of many layers takes gigabytes.** A stack of plates, each 100 x 100 x 0.1 mm, takes 3 MB
  for each: 1.5 GB for 500, and 5.9 GB for 2,000, which is only 24,000 triangles. A coil of 1,000
  flat turns took 2.2 GB. README.md's only figure is 750 MB, for two million triangles.
- **A long, slender core is judged much less closely than 3%.** I tried a tube 2 m long and 10 mm
  across, with a 6 mm core, in 60 random poses for each length of core. With half a thousandth
  sticking out, 9 were refused. With 1.1 thousandths, 23 were accepted, and with two, one was. The
  core is one piece, so README.md's advice to give each a file doesn't help.
- **A thin sheet along the rays can get a sound job refused.** Take a core from (0, 0, 0) to
  (100, 100, 100), and wax from (-2, 0.005, -2) to (102, 102, 102), and turn both by 54.7356 degrees
  about z. The 0.05 cm3 that sticks out is half the limit, but it's refused as "about 0.822 cm3".
