# Folded and Clamped Indigo

Previews a clamped indigo pattern (itajime shibori) before you spend good linen on it. You list the
folds, the blocks and the dipping time. It saves the opened cloth as a PPM picture, and the folding
steps as an SVG.

    stet build
    tmp/main examples/snowflake.txt
    tmp/main examples/lattice.txt --dip 3m --size 600 --cloth brief.ppm --steps lattice.svg
    tmp/main examples/medallion.txt --facets

The pictures go to cloth.ppm and steps.svg, unless you name others. `--size` is the pixels along the
cloth's longer side (1200), and `--dip` replaces the recipe's time. `--facets` lists each facet's
position, orientation and layer. A recipe named `-` is read from standard input. It exits with 1 for
a mistake in the recipe, and with 2 for a wrong option or a file that it can't use.

## Recipes

    cloth 600 600            # width and height, in millimeters
    pleat 4 from top
    triangles 45 from left
    block both bar 0,0 100%,100% 18
    dip 15m

The cloth comes first, then any folds, then any blocks, and the dip last.

A place is `X,Y`, right and down from the top left corner of the box around the bundle *as it lies
at that line*, which is how the SVG shows it. Each half is in millimeters or a percentage of that
box, as in `40,50%`. A SIDE is `left`, `right`, `top` or `bottom`.

| Line | What it does |
|-|-|
| `fold over SIDE` | Folds in half, bringing that side over the front. In any fold, `under` takes it behind. |
| `fold over X,Y onto X,Y` | Brings the first place onto the second. |
| `fold over X,Y across X,Y X,Y` | Creases through the last two places, and moves the part that has the first. |
| `pleat COUNT from SIDE` | Makes an accordion of equal pleats. |
| `triangles 45 from SIDE` | Folds a strip back and forth into right triangles, or with `60` equilateral ones. |
| `block front SHAPE` | Presses a block on the `front`, the `back` or `both`. All are placed as seen from the front. |
| `dip TIME` | Dips for a time such as `90s`, `10m` or `1h30m`. |

A SHAPE is `circle X,Y RADIUS`, `ring X,Y INNER OUTER` (two radii), `rectangle X,Y X,Y`,
`bar X,Y X,Y WIDTH` or `polygon X,Y X,Y X,Y ...`.

## The dye

Dye gets in at each face and edge that's open to the vat. It takes the easiest way from there, along
the threads, around the folds and through the layers, and never enters cloth that's pinched between
two blocks. It gets about 25 mm in ten minutes, and twice as far in forty. The rates were chosen by
eye and not measured in a vat, so trust the pattern more than the minutes.

## What's proved

- After any folds, every point of the cloth belongs to exactly one facet.
- A fold reverses the order of the cloth that it moves, keeps the order of the rest, and puts the
  flap in front or behind as asked. A fold that's refused changes nothing.
- A pixel whose middle has a block in front and a block behind keeps the color that it had before
  the dip.
- A longer dip never raises the red, green or blue of any pixel.
- A layer's face counts as open just when no block and no other layer covers it on that side.

## What's only tested

- The geometry under those proofs: which points a crease moves, where each facet lies and which way
  up, and what a block or a layer covers. Folding is compared with a model that follows single points.
- Which edges are open, that dye starts only at open faces and edges, and that it takes the easiest way.
- That inner layers are paler than outer ones, on average over each layer.
- Reading recipes, pleats and triangles, the SVG, the PPM's header and the command line.
