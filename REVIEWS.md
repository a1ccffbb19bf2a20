# Reviews

## 2027-01-08, at 28cc503

One bug was found, and it's slowness. No picture broke a rule, and no file was lost.

### Bug: a bolt folded into triangles takes minutes

    cloth 12000 360
    pleat 8 from top
    triangles 60 from left
    dip 2m

Run this with `--size 12000`. It's a kimono bolt, folded like examples/snowflake.txt, at one pixel to
the millimeter. README.md tells a dyer to raise `--size` for a large cloth.

It should take seconds. The picture has only 4.3 million pixels, and the same cloth unfolded takes 1.1 s.

It took 156 s on four cores, nearly ten minutes of processor time, and printed nothing until it was
done. Twice the length takes five to eight times as long, for twice the pixels and facets:

| Length and `--size` | Pleats | Facets | Time |
|-|-|-|-|
| 3000 | 8 | 936 | 3.4 s |
| 6000 | 8 | 1,856 | 19 s |
| 12000 | 8 | 3,704 | 156 s |
| 12000 | 6 | 2,088 | 64 s |
| 12000 | 4 | 928 | 23 s |

Even at the usual `--size`, which gives just 1200 x 36 pixels, the recipe takes 12 s.

### For the owner to decide

1. **Should a bleed make a block's outline harder?** This bears on the open question in NOTES.md. Dye
   bleeds into the pale margin beside a block and stops dead at its rim, though the ticket wants a
   softer look. Take `cloth 100 100`, `block both rectangle 0,0 50,100` and `dip 10m`, at `--size 400`.
   Halfway down, going out from the rim, red falls 235, 213, 125, 72. With `--bleed 4` it's 235, 47, 43, 40.
2. **Should a bleed jump over pinched cloth?** It tints sealed cloth beyond a stick, while the cloth
   under the stick stays white. Take `cloth 300 100`, `pleat 3 from left`, `block both rectangle 0,0 3,100%`,
   `block both rectangle 97,0 100,100%` and `dip 4s`, at `--size 300`. Pixel 106,50 is bare (237,233,222),
   but with `--bleed 20` it's 192,206,211.
3. **Should a coarse picture get a warning?** Thin blocks were settled as needing none, and an 8 mm
   stick across a 12 m bolt still leaves no white line. But a coarse picture also widens the dye at
   edges. Take `cloth 12000 360`, `pleat 6 from top` and `dip 4s`. The cloth at 6005,125 mm is 5 mm from
   a fold. It's bare at `--size 12000`, and 195,208,213 at the usual size.
4. **Should a run that exits with 2 save anything?** With `--steps` in a missing folder, cloth.ppm is
   still saved, and so replaces any earlier one. `--cloth new --steps new` is refused, but leaves a PPM
   in `new` if there was no such file.

### What was tried

- 900 random recipes of folds and blocks, against a separate model, at 500 pixels each. Pinched cloth
  was bare, open faces were dyed, buried cloth was bare after a brief dip, and no bleed went too far.
- 4000 recipes with slivers, tiny cloths, pictures of 1 to 31 pixels across and very long dips. Each was
  drawn or refused as a mistake, with no panic.
- The 16 given cases, and the ticket's row of pixels. With `--bleed 0`, the five examples give the bytes
  that they did before there was a bleed. Three cloths and an SVG of two dips were checked by eye.
- Bleeds of just under and exactly a pixel. With a bleed: dips in another order, an extra dip of 0s,
  `--after` with `--dip`, and two dips of 10m against one of 40m.
- `--bleed 20` took at most 1.3 times as long as none, and twenty dips at most 1.4 times the memory of one.
- Odd numbers and times, CRLF, unfinished recipes, a second cloth, links, pipes, a full disk, and piping
  the program into itself.
- `--size 65535` on a square cloth says that it ran out of memory, and exits with 102.

## 2027-01-08, at b339fad

This review looked where the one above didn't. It found one small bug, and no panic or lost file.

### Bug: a polygon that doubles back leaves a white line where it covers nothing

    cloth 100 60
    block both polygon 10,10 30,10 30,30 70,30 70,10 90,10 90,30 10,30
    dip 10m

Run this with `--size 400`. It's two square teeth drawn as one outline, which runs from 30,30 to 70,30
and later comes back along the same line.

The cloth between the teeth should be dark. NOTES.md says that a polygon covers what an odd number of
its loops enclose, and that line encloses nothing. By itself it's refused, with "the block has no
area". So pixel 200,120 is on an open face, 20 mm from either tooth, and rule 4 says that it takes dye.
With the teeth as `rectangle 10,10 30,30` and `rectangle 70,10 90,30`, it's 20,39,85.

The program joined the teeth with a white line, and gave no warning. That pixel is 221,221,214.

### More on the slow bolt

The bug in the review above doesn't need triangles. With `pleat 266 from left` in their place, the bolt
folds into 45 mm squares, in 2,128 facets, and takes 42 s on four cores at `--size 12000`.

### For the owner to decide

1. **Should `triangles` fold a strip whose end is slanted?** Take `cloth 600 600`,
   `fold over 0,0 across 100%,0 0,100%` and `pleat 4 from top`. After them `triangles 60 from left`
   works, but `triangles 60 from right` gets "the crease doesn't cross the bundle". The whole line is
   refused though most of its creases do cross, and the message doesn't say which one missed.
2. **Should a fifth of a millimeter decide whether a hem is dyed?** Take `cloth 600 600`,
   `pleat 6 from top`, `fold over 0,0 across 50%,0 50%,100%`, `fold under top` and `dip 2m`, at
   `--size 600`. The right hem is blue all the way down, and pixel 599,425 is 66,97,146. With `300.2`
   for each `50%`, most of that hem is white, and the pixel is 236,232,222. That follows the 0.25 mm
   rule in NOTES.md, but nobody folds linen so exactly.
3. **Should the SVG's opened cloth allow for a board on one face?** Take `cloth 800 100`,
   `pleat 8 from left`, `block front rectangle 0,0 100%,100%` and `dip 2m`. The SVG gives the leftmost
   pleat its darkest tint, while in the PPM that pleat is bare but for its edges. NOTES.md says that the
   tints ignore the blocks, but README.md doesn't.
4. **Should the SVG enlarge one end of a long strip?** Take `cloth 12000 360`, `pleat 4 from top`,
   `triangles 60 from left` and `dip 2m`. The second panel draws the strip 1.8 units tall, which is the
   width of a crease's own line, so its folds can't be read.

### What was tried

- 1500 random recipes of three dips, with `unclamp`, `open` or neither between them, with and without a
  bleed. No crease that crossed the bundle was refused, and every SVG was well-formed XML.
  - Every column of each `--facets` table matched a separate model.
  - `--after` gave the bytes of the recipe cut short, and a dip among others of 0s gave the cloth of its
    own recipe.
  - In the 750 without pleats, swapping over with under and front with back gave the same cloth.
- 600 random bundles without blocks. All 21,148 places that the model found on open edges took dye. At
  1 and at 3 pixels to the millimeter, red agreed within 40, allowing a shift of 2 mm.
- 920 strips, from a tenth to seven times as long as they're wide, in both kinds of triangles. All were
  accepted, and their facets' areas added up.
- Sixteen cloths and two SVGs by eye, with rings, one-sided boards, folded-in corners and a 1 km block.
- At the usual size, 900 blocks took 4 s, 32 by 32 pleats took 6 s, and a polygon of 2000 corners 12 s.
- With `--facets` and up to 2,048 facets, twenty dips took at most 1.5 times the memory of one.
- Options repeated or put first, odd file names, closed standard streams, and 21 ways to write a time.
- Two like runs at once left whole pictures. A run that was interrupted or killed as it worked, or that
  met a limit on file size, left the earlier cloth whole.
