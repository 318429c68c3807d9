// Five rooms, with one ghost in each. A door hides each one from the car behind.
cars 7
seats 4
speed 0.8
gap 2.5
board 8 to 12
slow 6% 20 to 60
empty 5%

plan
#########################################
#..........#.............#..............#
#..........#.............#..............#
#..........#.............#..............#
#..........+.............+..............#
#..........#.............#..............#
#..........#.............#..............#
#..........#.............#..............#
###+###############################+#####
#..........#.............#..............#
#..........#.............#..............#
#..........#.............#..............#
#..........+.............+..............#
#..........#.............#..............#
#..........#.............#..............#
#..........#.............#..............#
#########################################
end

station 7,4
path 14,4
path 21,4 look at 19,1
path 29,4
path 35,4 look at 38,1
path 35,12
path 29,12 look at 30,15
path 22,12
path 16,12 look at 17,9
path 3,12
path 3,4
path 7,4

scene Bride   ghost 19,1        cue 16,4   play 3    reset 5
scene Raven   ghost 38,1 39,2   cue 31,4   play 2.5  reset 4
scene Organ   ghost 30,15       cue 33,12  play 4    reset 6
scene Hound   ghost 17,9        cue 20,12  play 2    reset 4
scene Widow   ghost 1,14        cue 7,12   play 3    reset 5
