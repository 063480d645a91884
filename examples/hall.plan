# An upright piano comes down the hall, round the corner and into the study.
wall 0,0 460,0 460,480 0,480 0,0 thick 10
wall 0,115 345,115 345,480 thick 10
door 345,290 345,385 the study door

piano 150 by 60
start 100,55 0
end 120,430 180
