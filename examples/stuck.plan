# This hall is 90 cm wide, and the piano would need about 96 to get round the corner.
wall 0,0 400,0 400,380 310,380 310,90 0,90 0,0

piano 150 by 60
start 100,45 0
end 355,280 90
