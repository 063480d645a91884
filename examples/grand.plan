# A baby grand leaves the living room by the double doors, for the bay of the music room.
wall 0,0 820,0 820,420 740,520 560,520 480,420 0,420 0,0 thick 12
wall 380,0 380,420 thick 12
door 380,50 380,212 the double doors
wall 590,0 590,110 thick 12  # a chimney breast

# The keyboard is the straight side on the left.
piano 0,0 0,146 130,146 148,141 161,128 166,110 161,92 148,79 130,72 110,66 95,55 85,38 78,20 68,6 52,0
start 120,300 -90
end 650,390 90
