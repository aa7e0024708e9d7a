// A pink blossom, with a vein in each petal and a speckled eye.
color white #fffaf3
color pink  #ec6f9a
color plum  #7a1f4b
color gold  #f6bd3c
color sky   #9fd3dc
color ink   #27405c
finest 0.05mm

// A petal is two halves of a blend, with a dark vein between them.
half = blend white to pink 24mm
stretch half to 14mm
cut half into 2
vein = rod plum 3mm
petal = row half, vein, half
press petal into round
wrap petal in plum 0.7mm
press petal into petal
stretch petal to 14mm
cut petal into 6

// The eye is seven small bullseyes.
seed = rod gold 8mm
wrap seed in plum 1mm
stretch seed to 5mm
cut seed into 7
eye = ring 6 seed around seed
stretch eye to 7mm

blossom = ring 6 petal around eye packed with sky
wrap blossom in sky 1mm
wrap blossom in ink 1mm
stretch blossom to 18mm
keep 100mm of blossom
