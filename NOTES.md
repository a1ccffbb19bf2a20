# Notes

## Open questions
- **What is "fully clamped"?** Here it's cloth that has a block in front of it and a block behind it.
  A block on one side only seals that face, and dye still comes in from the other.
- **May a fold move only the top few layers?** Here it may not: a fold goes through the whole bundle.
- **Must each layer of a thick bundle be paler than the one outside it?** Here it needn't be. Dye also
  comes in at the edges, so a deep layer with open folds can be darker than a shallower one without.
  The linen is a little uneven too, and a layer's number in `--facets` isn't its depth where some
  layers cover only part of the bundle. Rule 6 says what does hold.
- **Do flaps that meet edge to edge seal each other?** Here they don't, so dye gets into the seam.
- **Should blocks that come close without pinching pale the cloth?** Here they do, wherever a front
  block and a back block are both within a few millimeters, even if they miss each other or the bundle.
- **Should a block that's too thin for the picture get a warning?** Here it gets none. On a 12 m bolt
  at the usual `--size`, a pixel is 10 mm, and a stick of 8 mm may leave no white line.

## Rules that must always hold
1. Every point of my cloth belongs to exactly one facet, however I fold it.
2. A fold reverses the order of the layers that it moves, and leaves the others in their order.
3. Cloth that's pinched between two blocks stays the color of bare linen, however long I dip it.
4. Dye gets in only where the folded, clamped bundle is open to the vat, and an open face that's
   clear of the blocks does take dye.
5. Dipping for longer never makes a spot paler.
6. Inner layers come out paler than outer ones. No spot is darker than it would be on an open face,
   and away from edges and blocks, each layer between it and the nearer face holds the dye back more.

## Other rules
- A crease that doesn't cross the bundle is a mistake. A block that misses it isn't.
- An edge is closed if it's pinched, tucked inside another fold, or buried between layers or blocks
  that reach more than 0.25 mm past it. Flaps that meet edge to edge don't close each other.
- Cloth that's near a block on each face takes less dye, over a margin that's wider on inner layers.
- Cloth has no thickness when it's folded, and both sides of a layer take the same color.
- A length is from 1 mm to 1 km, and a place is within 1 km. Places 0.001 mm apart count as one.
- Pleats and triangles are at least 1 mm wide, and `triangles` leaves a last 1 mm or less unfolded.
- `--size` is at most 65535. A picture needs about 60 bytes of memory for each pixel.
- The SVG's opened cloth tints each facet by the layers between its middle and the nearer face, up to
  32 of them. It ignores the blocks and the dipping time.
- In `--facets`, layer 1 is the front, and places are the average of a facet's corners. `turn` is how
  many degrees clockwise the cloth's top now points, and `area` is in square millimeters.
- A polygon that crosses itself covers what an odd number of its loops enclose.
- Existing pictures are replaced. A run is refused if any two of the recipe, the pictures and the
  `--facets` table would share a file or a pipe. They may share a device, such as /dev/null.
- The one-line summary goes to standard error, so `--cloth /dev/stdout` can feed a pipe.
