# Notes

## Open questions
- **What is "fully clamped"?** Here it's cloth that has a block in front of it and a block behind it.
  A block on one side only seals that face, and dye still comes in from the other.
- **May a fold move only the top few layers?** Here it may not: a fold goes through the whole bundle.

## Rules that must always hold
1. Every point of my cloth belongs to exactly one facet, however I fold it.
2. A fold reverses the order of the layers that it moves, and leaves the others in their order.
3. Cloth that's pinched between two blocks stays undyed, however long I dip it.
4. Dye gets in only where the folded, clamped bundle is open to the vat.
5. Dipping for longer never makes a spot paler.
6. Inner layers come out paler than outer ones.
