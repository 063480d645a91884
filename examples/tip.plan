# This upright won't go round the corner of a 90 cm hall on its feet, but it will on end.
wall 0,0 500,0 500,560 410,560 410,90 0,90 0,0
wall 410,280 500,280
door 415,280 495,280 the study door high 198
ceiling 240

piano 150 by 60 by 120
start 100,45 0
end 455,400 90
