# A wedge folded about the middle, with a larger block on the front than on the back.
cloth 600 600
fold over left
fold over top
fold over 100%,0 onto 0,100%
block both ring 0,0 60 84
block front ring 0,0 130 230
block back circle 70,170 38
block both bar 0,270 300,270 20
block both polygon 0,0 14,48 30,38
dip 6m
