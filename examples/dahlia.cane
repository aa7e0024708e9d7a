// A dahlia: two rings of squeezed petals, in a wreath of leaves.
color cream  #fff3d6
color orange #f0642d
color wine   #5e1230
color gold   #f7c033
color lime   #b8d957
color moss   #2c6b45
color night  #1b2440
finest 0.04mm

petal = blend cream to orange 24mm
wrap petal in wine 0.8mm
stretch petal to 8mm
cut petal into 8
eye = blend wine to gold 8mm
heart = ring 8 petal around eye
stretch heart to 14mm

tip = blend gold to orange 24mm
wrap tip in wine 0.8mm
press tip into leaf
stretch tip to 10mm
cut tip into 12
dahlia = ring 12 tip around heart packed with wine

leaf = blend lime to moss 20mm
wrap leaf in cream 0.8mm
press leaf into leaf
stretch leaf to 12mm
cut leaf into 10
berry = rod gold 3mm
cut berry into 10
wreath = ring leaf turned 55, berry 10 times around dahlia packed with night
wrap wreath in night 1.5mm
stretch wreath to 30mm
keep 60mm of wreath
