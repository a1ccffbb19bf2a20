# A flag fold, held by two sticks and a ring.
cloth 600 600
pleat 4 from top
triangles 45 from left
block both bar 0,0 100%,100% 18
block both ring 100%,100% 40 56
dip 15m
