// A park-sized ride: 22 rooms in two rows, and a ghost in all but the station's and the far corner.
cars 20
seats 4
speed 0.9
gap 2.5
hours 6
board 8 to 14
slow 8% 20 to 90
empty 5%

plan
################################################################################################################################################
#............#............#............#............#............#............#............#............#............#............#............#
#............#............#............#............#............#............#............#............#............#............#............#
#............#............#............#............#............#............#............#............#............#............#............#
#............+............+............+............+............+............+............+............+............+............+............#
#............#............#............#............#............#............#............#............#............#............#............#
#............#............#............#............#............#............#............#............#............#............#............#
#............#............#............#............#............#............#............#............#............#............#............#
#######+################################################################################################################################+#######
#............#............#............#............#............#............#............#............#............#............#............#
#............#............#............#............#............#............#............#............#............#............#............#
#............#............#............#............#............#............#............#............#............#............#............#
#............+............+............+............+............+............+............+............+............+............+............#
#............#............#............#............#............#............#............#............#............#............#............#
#............#............#............#............#............#............#............#............#............#............#............#
#............#............#............#............#............#............#............#............#............#............#............#
################################################################################################################################################
end

station 7,4
path 15,4
path 23,4 look at 22,1
path 28,4
path 36,4 look at 35,7
path 41,4
path 49,4 look at 48,1
path 54,4
path 62,4 look at 61,7
path 67,4
path 75,4 look at 74,1
path 80,4
path 88,4 look at 87,7
path 93,4
path 101,4 look at 100,1
path 106,4
path 114,4 look at 113,7
path 119,4
path 127,4 look at 126,1
path 132,4
path 136,4 look at 139,1
path 136,12
path 128,12
path 120,12 look at 121,15
path 115,12
path 107,12 look at 108,9
path 102,12
path 94,12 look at 95,15
path 89,12
path 81,12 look at 82,9
path 76,12
path 68,12 look at 69,15
path 63,12
path 55,12 look at 56,9
path 50,12
path 42,12 look at 43,15
path 37,12
path 29,12 look at 30,9
path 24,12
path 16,12 look at 17,15
path 11,12
path 7,12 look at 4,15
path 7,4

scene S1 ghost 21,1 22,1 23,1 cue 16,4 play 3 reset 5
scene S2 ghost 34,7 35,7 36,7 cue 29,4 play 2.5 reset 4
scene S3 ghost 47,1 48,1 49,1 cue 42,4 play 4 reset 6
scene S4 ghost 60,7 61,7 62,7 cue 55,4 play 2 reset 4.5
scene S5 ghost 73,1 74,1 75,1 cue 68,4 play 3.5 reset 5
scene S6 ghost 86,7 87,7 88,7 cue 81,4 play 3 reset 4
scene S7 ghost 99,1 100,1 101,1 cue 94,4 play 2.5 reset 6
scene S8 ghost 112,7 113,7 114,7 cue 107,4 play 4 reset 4.5
scene S9 ghost 125,1 126,1 127,1 cue 120,4 play 2 reset 5
scene S10 ghost 138,1 139,1 140,1 cue 133,4 play 3.5 reset 4
scene S11 ghost 120,15 121,15 122,15 cue 127,12 play 3 reset 6
scene S12 ghost 107,9 108,9 109,9 cue 114,12 play 2.5 reset 4.5
scene S13 ghost 94,15 95,15 96,15 cue 101,12 play 4 reset 5
scene S14 ghost 81,9 82,9 83,9 cue 88,12 play 2 reset 4
scene S15 ghost 68,15 69,15 70,15 cue 75,12 play 3.5 reset 6
scene S16 ghost 55,9 56,9 57,9 cue 62,12 play 3 reset 4.5
scene S17 ghost 42,15 43,15 44,15 cue 49,12 play 2.5 reset 5
scene S18 ghost 29,9 30,9 31,9 cue 36,12 play 4 reset 4
scene S19 ghost 16,15 17,15 18,15 cue 23,12 play 2 reset 6
scene S20 ghost 3,15 4,15 5,15 cue 10,12 play 3.5 reset 4.5
