// A kaleidoscope tile: one lopsided wedge, mirrored around a circle. It's stretched too far on
// purpose, to show what the warnings look like.
color white #f8f6ef
color teal  #11808a
color navy  #14284b
color coral #f2745b
color gold  #f3c14b

drop = blend white to teal 20mm
wrap drop in navy 1mm
dot = blend gold to coral 14mm
wrap dot in white 1mm
light = rod gold 7mm
dark = rod navy 5mm
stripe = stack light, dark
stretch stripe to 6mm
cut stripe into 4
stripes = stack 4 stripe
side = stack dot, stripes
wedge = row drop, side
press wedge turned 20 into wedge 12
stretch wedge to 16mm
cut wedge into 12
tile = ring wedge, wedge flipped 6 times
press tile turned 15 into square
wrap tile in navy 1mm
stretch tile to 12mm
keep 80mm of tile
