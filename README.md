# Folded and Clamped Indigo

This program previews a clamped indigo pattern (itajime shibori) before you spend good linen on it.
You write a recipe that lists the folds, the blocks and the dipping times. The program draws the
opened cloth, and the steps for folding it.

## A first cloth

This recipe is examples/windows.txt. Its cloth is 600 millimeters square.

    # The classic: pleat both ways, and clamp a square between two boards.
    cloth 600 600
    pleat 5 from left
    pleat 5 from top
    block both polygon 50%,4% 96%,50% 50%,96% 4%,50%
    dip 15m

From this folder, build the program and give it the recipe:

    stet build
    tmp/main examples/windows.txt

It prints:

    600 x 600 mm of cloth folds to 120 x 120 mm, in 25 facets.

It also saves two pictures in the folder that you ran it from:

- **cloth.ppm** is the opened cloth, 1200 pixels square, with five rows of five white diamonds on
  blue. An image editor such as GIMP opens it.
- **steps.svg** has five panels: the two sets of pleats, the block on the front, the block on the
  back, and the cloth opened again. A web browser opens it.

## The words that this page uses

- The *bundle* is the cloth as it lies folded. Its two *faces* are its front and its back.
- A *facet* is a flat piece of the cloth, bounded by creases or hems. Each facet is one *layer* of the
  bundle. Above, the pleats make 25 square facets that lie one on another.
- A *block* is a board or another shape that's pressed on a face. A block on just one face seals that
  face, and dye still comes in from the other.
- Cloth is *pinched*, or fully clamped, where it has a block in front of it and a block behind it.
- Cloth is on an *open face* where, on one side, no block and no other layer covers it.
- A *dip* is one stay in the vat, with the folds and the blocks that the cloth has then.

## What you can count on

Some promises are *proved*, which means that the compiler has checked them for any folds, blocks and
times. Others are *only tested*, on chosen and random examples. All of them are about the preview, and
none has been measured in a real vat.

These are proved, for pictures of any one size and bleed:

- However you fold, every point of your cloth is in exactly one facet.
- A fold reverses the order of the layers that it moves, and leaves the others in their order.
- Pinched cloth keeps the color that it had, however long you dip it. If it's pinched in every dip, it
  stays bare linen.
- Dye gets in only at the bundle's open faces and open edges. An open face that's well clear of the
  blocks and of covered cloth comes out deep blue in ten minutes.
- Folding a spot inside the bundle never makes it darker than it would be on such a face, in the same
  time.
- Dipping for longer, or dipping once more, never makes a spot paler.
- The same dips give the same cloth in any order.

These are only tested:

- Inner layers really do come out paler than outer ones, on average.
- The creases and the blocks land where your recipe says, and the right edges count as open. The
  proofs take this geometry as the program works it out.
- Dye gets in at every open edge, and creeps as far as this page says.
- The folding steps match your recipe.
- A run that's refused leaves your files as they were.

[What's proved](#whats-proved) and [What's only tested](#whats-only-tested) give the exact terms and
limits of each.

## Recipes

The cloth comes first, then any folds, then any blocks, and then a dip. The recipe may go on from
there, but it ends with a dip. A `#` begins a comment. There are more recipes to try in examples/.

A place is `X,Y`, right and down from the top left corner of the box around the bundle *as it lies
at that line*, which is how the SVG shows it. Each half is in millimeters or a percentage of that
box, as in `40,50%`. A SIDE is `left`, `right`, `top` or `bottom`.

| Line | What it does |
|-|-|
| `cloth WIDTH HEIGHT` | Lays out a cloth of this size, in millimeters. |
| `fold over SIDE` | Folds in half, bringing that side over the front. In any fold, `under` takes it behind. |
| `fold over X,Y onto X,Y` | Brings the first place onto the second. |
| `fold over X,Y across X,Y X,Y` | Creases through the last two places, and moves the part that has the first. |
| `pleat COUNT from SIDE` | Makes an accordion of equal pleats. |
| `triangles 45 from SIDE` | Folds a strip back and forth into right triangles, or with `60` equilateral ones. Creases that miss a slanted end are left out, and the first that's made goes over. |
| `block front SHAPE` | Presses a block on the `front`, the `back` or `both`. All are placed as seen from the front. |
| `dip TIME` | Dips for a time such as `90s`, `10m` or `1h30m`. |
| `unclamp` | Takes off all the blocks, and leaves the folds. |
| `open` | Takes off the blocks and lays the cloth flat, as it began. |

A SHAPE is `circle X,Y RADIUS`, `ring X,Y INNER OUTER` (two radii), `rectangle X,Y X,Y`,
`bar X,Y X,Y WIDTH` or `polygon X,Y X,Y X,Y ...`. A polygon's outline may double back, to join two
pieces or to reach a hole. Only what it covers is the block, and it has to cover something.

## Options

| Option | What it does |
|-|-|
| `--cloth PATH` | Saves the opened cloth there, and not in cloth.ppm. |
| `--steps PATH` | Saves the folding steps there, and not in steps.svg. |
| `--size N` | Sets how many pixels lie along the cloth's longer side. The usual number is 1200. |
| `--dip TIME` | Replaces the recipe's times. Give one for all the dips, or one for each dip of the whole recipe, as in `10m,45s`. |
| `--after N` | Gives what the recipe would if it ended at its Nth dip. |
| `--bleed MM` | Lets the wet dye even out, as [Bleeding](#bleeding) describes. |
| `--facets` | Lists each facet's position, orientation and layer, in a table for each dip. |

For example, this tries a shorter dip, and saves a smaller picture beside the first:

    tmp/main examples/windows.txt --dip 3m --size 600 --cloth brief.ppm

A recipe named `-` is read from standard input.

## When a run is refused

The program exits with 1 for a mistake anywhere in the recipe, and with 2 for a wrong option or a file
that it can't use.

A run is refused if an output's folder is missing, an output is a folder or unwritable, or two outputs
would share a file. A refused run prints nothing on standard output, changes no file and leaves no new
one. But a failure partway through writing, such as a full disk, may still leave one picture saved, or
both if it's the `--facets` table that fails.

## The folding steps

The SVG has a panel for each line of folds. If the bundle is more than ten times as long as it's wide,
the panel of a `pleat` or `triangles` line shows just one end, four widths long, and says so. That's
the end that the line names, or the left or top end if it names a long side.

The SVG's opened cloth is tinted only by how deep each facet lay. Its tints ignore the blocks, so go by
the PPM for the pattern.

## Several dips

After a dip the folds and blocks stay as they are, and new blocks join those that are on. To fold
again, take the blocks off first with `unclamp` or `open`. Either is a mistake before the first dip,
or after a fold or a block that hasn't been dipped yet.

This is examples/moons.txt:

    # Two dips: white moons in middle blue diamonds, on a dark ground.
    cloth 600 400
    pleat 3 from left
    pleat 2 from top
    block both polygon 50%,4% 96%,50% 50%,96% 4%,50%
    dip 30m
    open
    fold over top
    block both circle 100,50% 36
    block both circle 300,50% 36
    block both circle 500,50% 36
    dip 12s

The ground is in both dips, and comes out dark. The boards keep the diamonds out of the long dip, so
they get only the short one, which is a middle blue. The moons are pinched in both, and stay white.

## The dye

Dye gets in at each face and edge that's open to the vat. It takes the easiest way from there, along
the threads, around the folds and through the layers, and never enters cloth that's pinched between
two blocks. It gets about 25 mm in ten minutes, and twice as far in forty. The rates were chosen by
eye and not measured in a vat, so trust the pattern more than the minutes.

Inner layers are paler because the dye has farther to go: each layer over a spot counts as 2.5 mm.
So the outer few layers pale one after another. Deeper in, most of the dye comes from the edges, and
a layer whose folds are open can be darker than a shallower one whose folds are tucked in.

Each dip gives a spot the dye that it would give fresh cloth, and the amounts add up. On an open face
two dips of 10m match one of 40m, but repeated dips creep no farther in than one does.

A pixel is judged by its middle, so a block that's narrower than a pixel's diagonal may not show, or
stop the dye. A pixel that has an open edge in it takes that edge's dye all over. For thin sticks or
brief dips on a large cloth, raise `--size`.

## Bleeding

`--bleed MM`, from 0 to 20, lets the wet dye even out as it does on loosely woven linen, which softens
the step where a dark layer meets a pale one. Each dip's dye bleeds once, and is then set. A pixel gets
the average of that dip's dye over its *square*: the pixels whose middles are within MM of its own,
both across and down the opened cloth, straight over creases. At the border only the cloth that's
there counts, so hems don't fade. With no bleed, or less than a pixel, the square is just that pixel.

Dye doesn't bleed into cloth that the dip pinches, so the blocks' outlines stay sharp. It does reach
the cloth beyond a pinched strip that's narrower than MM. Only the PPM changes.

## What's proved

These are proved of each dip's folded bundle:

- After any folds, every point of the cloth belongs to exactly one facet.
- A fold reverses the order of the cloth that it moves, keeps the order of the rest, and puts the
  flap in front or behind as asked. A fold that's refused changes nothing.
- A layer's face counts as open just when no block and no other layer covers it on that side.

These are proved of each dip's bleeding:

- A pixel that the dip pinches gets nothing. Any other gets the average of its square, rounded up,
  in which pinched pixels count as undyed.
- That average is between the least and the most that the square had. So no dye comes from beyond the
  square, and hems don't fade.
- The square reaches MM each way, to within a millionth of a pixel. With a bleed of 0, each pixel
  keeps just the dye that it had.
- A *clear* pixel is one on an open face, 6 mm or more from all the front blocks or from all the back
  ones. It still has some dye if the dip lasts a second, though perhaps too little to see.

These are proved of the PPM that the command hands over to be saved, at any one size and bleed:

- It has a header with the picture's width and height, and then three bytes for each pixel.
- A pixel's color depends only on its threads and on the sum of what each dip would give it on fresh
  cloth. The order of the dips changes nothing.
- A dip that takes no time, or in which a pixel's middle has a block in front and a block behind,
  leaves that pixel just as it would be without that dip. If every dip is like that, it's bare linen.
  That's an off-white from 226,222,212 to 243,239,228, which depends only on its threads.
- A dip changes a pixel only if dye has a way to the pixel's square from an open face or edge of that
  dip's bundle. The way goes between pixels that are neighbors or that touch in the bundle, and none
  of them is pinched.
- That way is short enough for that one dip's time. How many millimeters that allows is only tested.
- An edge lets dye in only if it isn't pinched, buried, or inside any of the folds that were found.
  Finding them is only tested.
- A pixel whose whole square is clear is darker than bare linen if that dip lasts a second. If it
  lasts ten minutes, the pixel is no paler than 32,56,107.
- No way of folding or clamping the cloth for a dip makes a pixel darker than it would be with its
  whole square clear, for the same time.
- Adding a dip, or lengthening any of them, never raises the red, green or blue of any pixel.

The proofs are about runs that finish. They don't rule out a panic, or running out of memory. Indexes
and sums that the compiler couldn't prove safe are checked at run time.

## What's only tested

- A fold that crosses the bundle is accepted.
- The geometry under those proofs is right: which points a crease moves, where each facet lies and
  which way up, what a block or a layer covers, how far away a block is, and which pixel is at a place.
  Folding is compared with a model that follows single points.
- A polygon's effect depends only on what it covers. This is tried on random outlines that double back.
- The right folds go around each layer, and dye does get in at every open edge. Edges are compared
  with maps made by hand, and with that model on crossed folds, triangles and random folds. Flaps
  that lie side by side have the same open edges, whichever is folded first.
- Dye goes on from where it gets in, takes the easiest way, and gets as far as it should in a given time.
- A further dip does darken cloth that's already dyed. On an open face, two dips match one that's four
  times as long, within 1 in red, green and blue.
- Inner layers are paler in one dip, and not just never darker:
  - On four bundles of 25 to 32 facets, cloth that's far from any edge has exactly 2.5 mm to go for
    each layer over it, down to the middle.
  - On four bundles of 25 to 78 facets, clamped alike on both faces or not at all, and dipped for one
    minute to four hours: the unpinched cloth under 0, 1, 2 or 3 layers is darker, on average, than
    that at any greater depth.
  - On four bundles of eight layers, with no bleed or the widest, each layer is paler on average than
    the one outside it.
- A bleed makes the step at a crease gradual, and a small opening in a block is still visibly tinted
  after the widest.
- The SVG is right, including each block's place and size against the bundle, and the opened cloth's
  shades.
- Each dip has the right folds and blocks, after `unclamp`, `open` or neither.
- Recipes, pleats, triangles and the command line are read as this page says. The picture is of the
  recipe and the options that were given, and each file is written to a place of its own.
- A refused run leaves every file as it was.
- A 12 m bolt in thousands of facets takes at most eight times the processor time of a flat one at
  `--size 12000`, and at the usual size no more than that flat one.

Memory and other times are only measured, by hand: twenty dips took at most 1.5 times the memory of one, and
the widest bleed at most 1.4 times as long as none.

## For a programmer

Start at `run` in src/main.stet. The rest of src/ follows the cloth from the recipe to the pictures.

- recipe.stet reads a recipe into dips, and stack.stet folds the cloth for each.
- exposure.stet finds where the bundle is open, and soaking.stet how far the dye has to go to each pixel.
- shade.stet turns that distance and a time into dye, bleeding.stet evens it out, and picture.stet adds
  up the dips into the PPM.
- diagram.stet draws the SVG, report.stet writes what's printed, and outputs.stet refuses an output
  that can't be used.
- picture/promises.stet states the promises about the PPM. A module's private lemmas are in src/proofs/.

NOTES.md lists the rules that a change has to keep. To check a change, run `stet prove --thorough` and then
`stet test --thorough --scripts`.
