# The limits count letters.
min-length 3
max-length 20

ä = ae
ö = oe
ü = ue
ß = ss
