# Notes

## Rules that must always hold
1. In each dip, every point of my cloth belongs to exactly one facet, however I fold it.
2. Every fold reverses the order of the layers that it moves, and leaves the others in their order.
3. Cloth that's pinched between two blocks during a dip keeps exactly the color that it had before,
   however long I dip it. Pinched in every dip, it stays bare linen.
4. In each dip, dye gets in only where that dip's folded, clamped bundle is open to the vat, and an
   open face that's clear of the blocks does take dye.
5. At any one bleed, adding a dip, or lengthening any one of them, never makes a spot paler.
6. In each dip, inner layers come out paler than outer ones. At any one bleed, no spot is darker than
   it would be with its whole square on an open face, and away from edges and blocks, each layer
   between it and the nearer face holds the dye back more. A layer of a thick bundle still needn't be
   paler than the one outside it, since dye also comes in at the edges and the linen is a little uneven.
7. Each dip gives a spot the dye that it would give fresh cloth, and the total gives the color. So at
   any one bleed, neither the order of the dips nor an extra dip of 0s changes the cloth, and repeated
   dips creep no farther in than one does. On an open face, two dips of 10m match one of 40m with the
   same bleed, within 1 in red, green and blue.
8. Bleeding carries dye no farther than its millimeters across or down, and gives no pixel more from
   a dip than the most that its square had from that dip. A bleed of 0, or of less than a pixel, gives
   the same bytes as none.
9. A block's effect on the cloth depends only on what it covers, however its outline is written.
10. A refused run leaves all my files as they were.
11. Twenty dips take at most twice the memory of one.
12. The widest bleed takes at most twice as long as none.
13. A bolt of 12000 by 360 mm, in 45 mm triangles or squares, takes at most eight times as long at
    `--size 12000` as it does left flat. At the usual size, it takes no longer than that flat run.

## Other rules

### Recipes
- A length is from 1 mm to 1 km, and a place is within 1 km. Places 0.001 mm apart count as one.
- A fold goes through the whole bundle, and can't move only the top few layers.
- After a dip, the message for a fold while a block is on mentions `unclamp`.
- A line of folds is a mistake if none of its creases crosses the bundle. A block that misses it isn't.
  Each crease of `triangles` is judged on the bundle as the creases before it have left it.
- Pleats and triangles are at least 1 mm wide, and `triangles` leaves a last 1 mm or less unfolded.
- A polygon that crosses itself covers what an odd number of its loops enclose. A stretch of
  outline that comes back within 0.001 mm of itself covers nothing, and nor does a rectangle that thin.

### The dye
- Cloth has no thickness when it's folded, and both sides of a layer take the same color.
- An edge is buried, and so closed, between layers or blocks that reach more than 0.25 mm past it.
  Flaps that meet edge to edge don't close each other.
- Cloth that's near a block on each face takes less dye, over a margin that's wider on inner layers.
  That's so even if the blocks miss each other or the bundle.
- With a bleed, the cloth just outside a pinch is paler than that farther off, but a dyed pixel never
  loses all its dye.
- A pixel whose middle is exactly the bleed away is in the square. Pixels needn't be quite square, so
  a bleed may take in more of them one way than the other.

### The SVG
- Each `unclamp` and `open` has a panel. Each dip has two for the blocks that are on and one of its
  own, or only its own if it's straight after a dip.
- A polygon's outline is drawn as it's written, so a stretch that covers nothing shows as a thin line.
- A panel that shows one end of a strip has no crease if the pleats are wider than that end. Its arrow
  stops where the drawing does, if the flap lands farther on.
- The opened cloth's tints count the layers between a facet's middle and the nearer face, up to 32 of
  them, in that one dip.

### The command
- A mistake in the recipe is reported before a `--dip` or an `--after` that doesn't fit its dips,
  and before an output that can't be written.
- `--size` is at most 65535. A picture needs about 60 to 100 bytes of memory for each pixel. One that's
  too coarse for its blocks or its edges gets no warning.
- In `--facets`, layer 1 is the front, and places are the average of a facet's corners. `turn` is how
  many degrees clockwise the cloth's top now points, and `area` is in square millimeters. A layer's
  number isn't its depth where some layers cover only part of the bundle.
- Existing pictures are replaced. A run is refused if any two of the recipe, the pictures and the
  `--facets` table would share a file or a pipe. They may share a device, such as /dev/null.
- The summary goes to standard error, so `--cloth /dev/stdout` can feed a pipe.
