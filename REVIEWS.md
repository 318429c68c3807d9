# Reviews

## 2027-01-09, after "Give a path its own speed"
One bug, a wrong refusal that's rare. No panic, and no wrong figure.

### What was tried
- 12,000 random rides, with path speeds from 0.07 to 10, gaps from a millimetre, full fleets, doors
  anywhere and dispatch intervals. Each was run singly and in batches, by scratch builds that forced
  the choice. The reports were the same, apart from two rides of 10,000 cars that timed out singly.
- 4,000 more through the built program. Rows of `pace` matched `run`, no mean ride was under `map`'s
  lap, and `show` had the first jam and first spoiled scenes at the times that the report named.
- 6,000 loops with mixed speeds, against a separate model of the lap time and of which way cars face.
- The given cases, bad path speeds, CR LF, odd scene names, and the edges of seeds, times and lists.
  Files that were cut short, doubled, linked, piped in or not UTF-8, and a full disk.
- The largest rides in test/large.sh, which take 4 and 14 seconds for 1,000 evenings. Only fleets far
  beyond a real ride's were slow: 10,000 cars a millimetre apart take 3 seconds an evening.

### Bug: a ride is refused for turning too slowly, though its cars turn fast enough
    plan
    ......
    ......
    ......
    end
    station 0,0
    path 0,2 look back
    path 5,2 look right
    path 5,0
    path 0,0
    cars 1
    seats 1
    speed 1
    gap 2
    board 5
    turn 30

**The right answer** is to run it, with a lap of 14.0 s. NOTES.md refuses a ride only if its cars
"can't turn fast enough to face the same way on each lap". These can: one that leaves the station
facing west comes back facing west, on every lap. The program runs the same loop with its station at
0,2, and runs this file with a slower `turn 29`, or with `turn 34`.

**The program** exits with 2 for `turn 30` to `turn 33`, and says "the cars turn too slowly to face
the same way on every lap".

It takes a short lap for the turning speed. Of 6,000 random small loops it hit 150, nearly all at
`turn 20` or less. At the default of 90, it takes speeds of about 3 m/s.

### For the owner to decide
NOTES.md names each of these, so none is a bug. Each was tried, and could mislead a designer.

1. **Should `pace` pay any ride time for one more rider?** `pace rides/manor.ride --cars 9-11`
   prints 436.6 riders per hour in all three rows, and chooses 11 cars. Their mean ride is 203.5 s,
   against 164.5 s for 9. They win by 128 riders in 1.7 million, which the table doesn't show.
2. **Should hurrying past a leak hide it?** Nothing is seen between ticks, and a path's own speed
   makes a tick's step up to a metre. In 100 evenings, the ride below has 9,438 spoiled scenes. With
   3.5 on its first path it has none, and `map` shows no leak, though the line of sight is still there.

       plan
       ...............
       .#####.#######.
       .#...........#.
       .######.######.
       .###.......###.
       .###.......###.
       ...............
       end
       station 0,0
       path 14,0 look right speed 3
       path 14,6
       path 11,6 look south
       path 9,6 look east
       path 0,6 look north
       path 0,0 look west
       scene Imp ghost 7,5 cue 7,6 play 3 reset 5
       cars 3
       seats 4
       speed 1
       gap 2
       board 8 to 30

3. **Is the gap only along the track?** SPEC.md says that cars "never come closer than the stated
   gap". On a loop whose legs are in neighbouring rows, cars with `gap 5` pass a metre apart. And
   `gap 0.001` lets 200 cars run on 22 m of track. Neither gets a warning.
4. **Do riders get off in no time?** If their car is going to leave empty, a ghost in view from the
   station starts to creep back in the tick that they pull in, even with `board 10`. Real riders would
   still be in their seats, and the report says nothing.
5. **May a held car turn past a scene that's ready?** It never does, so a ride can be reported as
   jammed, "with riders unable to look away", when they could. One with a 40 degree view ran freely
   until it got a second scene, with a ghost square on each side of a queue's view of the first.
6. **Is following a slower car one hold?** This is NOTES.md's open question. With 0.4 past its ghosts
   and 1.5 elsewhere, the manor reports 2,434 holds "behind a car" an evening, for 547 parties.

## 2027-01-09, a second look
One more bug, also a wrong refusal. No panic, and no miscount. The bug above is still open.

### What was tried
- 1,500 houses of rooms, doors and windows, with fixed boarding times, against a separate model that
  goes tick by tick. Ride times, leaps, spoiled scenes, every kind of hold and the times of 69 jams
  all matched, both singly and in batches.
- 3,000 houses, each one shifted, rotated, mirrored, with its scenes in reverse order, and with its
  ghosts' squares given twice. Only two things changed a figure. Ties in turning go clockwise, as
  NOTES.md says. And in one rotated house, the order of the doors added 0.2 s to the longest ride.
- From 31 to 9,999 evenings on one to four cores, one run without AVX-512, and 64 scenes with 64
  doors. The report was the same every way. Random crowds gave the riders per hour worked out by hand.
- The time for 1,000 evenings, on 109 park-sized houses and 250 open halls. The slowest house took
  29 s. Batches were sometimes chosen where single evenings were 2 to 5 times as quick. A 500 m hall
  with 64 scenes, no walls and mixed speeds took nearly four minutes, but that's no real ride.
- Cues and holds beside doors and corners, and numbers with extra decimal places.

### Bug: a ghost that leaps as the door swings open is refused, though riders can see it
    plan
    .....#.....
    .....+.....
    .....#.....
    .###.#####.
    ...........
    end
    station 0,1
    path 10,1
    path 10,4
    path 0,4
    path 0,1
    scene Imp ghost 9,0 cue 4,1 play 2 reset 4
    cars 1
    seats 4
    speed 1
    gap 2
    board 5

**The right answer** is to run it. The door has begun to open by the time the car is at 4,1, and
NOTES.md says that "a swinging door hides nothing". The program agrees: with the cue moved to 5,1,
`show --at 0:00:09.0` has the car at `4,1 (4.0 m)`, and it sees Imp.

**The program** exits with 2, and says "Imp can't be seen from its cue". It does so at speeds of 0.5
and 0.7 to 1.2. At 0.6, 1.3, 1.4 and 1.5 it runs the same file, and nothing is spoiled. So a designer
whose ride works can have it refused just by trying another speed.

### For the owner to decide
7. **Should a car be held inside the scene's room?** The hold is the last place before the cue with
   no view of the ghost, even if that's a brief blind spot. In rides/manor.ride, cars go through the
   Organ's door and face it for 3 s before they reach its hold, at the corner. Give the Organ
   `reset 12`, and it's spoiled for 82% of parties, since nothing stops them at the door while it's
   playing. Add `view 120`, so that riders see more, and the hold moves back to the door and nothing
   is spoiled. README.md's "with its door shut" suggests that cars always wait outside.
8. **Should a car stop to finish a leap that its riders would still see through a closing door?** In
   the ride above, use `ghost 2,0 cue 5,1`, `door 2` and `view 60`, and replace the first path with
   `path 3,1` and `path 10,1 look at 2,0`. Every party is held for 1 s "to finish Imp", though Imp
   would stay in view for the whole 2 s. Only a door that the car is in counts as open here. That's
   safe, but neither README.md nor NOTES.md says so.
9. **Should a refusal say how many decimal places are allowed?** `play 2.25` and even `play 2.50` get
   "expected seconds, from 0.1 to 3600", and `speed 0.125` gets "from 0.01 to 10". All three are in
   range, and README.md's table doesn't give the places either.
