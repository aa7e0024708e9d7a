color red   #cc2233
color white #ffffff

eye = rod red 16mm
wrap eye in white 2mm
stretch eye to 10mm
keep 100mm of eye
