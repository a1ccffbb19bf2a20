# Reviews

## 2027-01-08, at 28cc503

One bug was found, and it's slowness. No picture broke a rule, and no file was lost.

### Bug: a bolt folded into triangles takes minutes

    cloth 12000 360
    pleat 8 from top
    triangles 60 from left
    dip 2m

Run this with `--size 12000`. It's a kimono bolt, folded like examples/snowflake.txt, at one pixel to
the millimeter. README.md tells a dyer to raise `--size` for a large cloth.

It should take seconds. The picture has only 4.3 million pixels, and the same cloth unfolded takes 1.1 s.

It took 156 s on four cores, nearly ten minutes of processor time, and printed nothing until it was
done. Twice the length takes five to eight times as long, for twice the pixels and facets:

| Length and `--size` | Pleats | Facets | Time |
|-|-|-|-|
| 3000 | 8 | 936 | 3.4 s |
| 6000 | 8 | 1,856 | 19 s |
| 12000 | 8 | 3,704 | 156 s |
| 12000 | 6 | 2,088 | 64 s |
| 12000 | 4 | 928 | 23 s |

Even at the usual `--size`, which gives just 1200 x 36 pixels, the recipe takes 12 s.

### For the owner to decide

1. **Should a bleed make a block's outline harder?** This bears on the open question in NOTES.md. Dye
   bleeds into the pale margin beside a block and stops dead at its rim, though the ticket wants a
   softer look. Take `cloth 100 100`, `block both rectangle 0,0 50,100` and `dip 10m`, at `--size 400`.
   Halfway down, going out from the rim, red falls 235, 213, 125, 72. With `--bleed 4` it's 235, 47, 43, 40.
2. **Should a bleed jump over pinched cloth?** It tints sealed cloth beyond a stick, while the cloth
   under the stick stays white. Take `cloth 300 100`, `pleat 3 from left`, `block both rectangle 0,0 3,100%`,
   `block both rectangle 97,0 100,100%` and `dip 4s`, at `--size 300`. Pixel 106,50 is bare (237,233,222),
   but with `--bleed 20` it's 192,206,211.
3. **Should a coarse picture get a warning?** Thin blocks were settled as needing none, and an 8 mm
   stick across a 12 m bolt still leaves no white line. But a coarse picture also widens the dye at
   edges. Take `cloth 12000 360`, `pleat 6 from top` and `dip 4s`. The cloth at 6005,125 mm is 5 mm from
   a fold. It's bare at `--size 12000`, and 195,208,213 at the usual size.
4. **Should a run that exits with 2 save anything?** With `--steps` in a missing folder, cloth.ppm is
   still saved, and so replaces any earlier one. `--cloth new --steps new` is refused, but leaves a PPM
   in `new` if there was no such file.

### What was tried

- 900 random recipes of folds and blocks, against a separate model, at 500 pixels each. Pinched cloth
  was bare, open faces were dyed, buried cloth was bare after a brief dip, and no bleed went too far.
- 4000 recipes with slivers, tiny cloths, pictures of 1 to 31 pixels across and very long dips. Each was
  drawn or refused as a mistake, with no panic.
- The 16 given cases, and the ticket's row of pixels. With `--bleed 0`, the five examples give the bytes
  that they did before there was a bleed. Three cloths and an SVG of two dips were checked by eye.
- Bleeds of just under and exactly a pixel. With a bleed: dips in another order, an extra dip of 0s,
  `--after` with `--dip`, and two dips of 10m against one of 40m.
- `--bleed 20` took at most 1.3 times as long as none, and twenty dips at most 1.4 times the memory of one.
- Odd numbers and times, CRLF, unfinished recipes, a second cloth, links, pipes, a full disk, and piping
  the program into itself.
- `--size 65535` on a square cloth says that it ran out of memory, and exits with 102.
