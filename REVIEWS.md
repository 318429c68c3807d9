# Reviews

## 2027-01-09, after "Give a path its own speed"
One bug, a wrong refusal that's rare. No panic, and no wrong figure.

### What was tried
- 12,000 random rides, with path speeds from 0.07 to 10, gaps from a millimetre, full fleets, doors
  anywhere and dispatch intervals. Each was run singly and in batches, by scratch builds that forced
  the choice. The reports were the same, apart from two rides of 10,000 cars that timed out singly.
- 4,000 more through the built program. Rows of `pace` matched `run`, no mean ride was under `map`'s
  lap, and `show` had the first jam and first spoiled scenes at the times that the report named.
- 6,000 loops with mixed speeds, against a separate model of the lap time and of which way cars face.
- The given cases, bad path speeds, CR LF, odd scene names, and the edges of seeds, times and lists.
  Files that were cut short, doubled, linked, piped in or not UTF-8, and a full disk.
- The largest rides in test/large.sh, which take 4 and 14 seconds for 1,000 evenings. Only fleets far
  beyond a real ride's were slow: 10,000 cars a millimetre apart take 3 seconds an evening.

### Bug: a ride is refused for turning too slowly, though its cars turn fast enough
    plan
    ......
    ......
    ......
    end
    station 0,0
    path 0,2 look back
    path 5,2 look right
    path 5,0
    path 0,0
    cars 1
    seats 1
    speed 1
    gap 2
    board 5
    turn 30

**The right answer** is to run it, with a lap of 14.0 s. NOTES.md refuses a ride only if its cars
"can't turn fast enough to face the same way on each lap". These can: one that leaves the station
facing west comes back facing west, on every lap. The program runs the same loop with its station at
0,2, and runs this file with a slower `turn 29`, or with `turn 34`.

**The program** exits with 2 for `turn 30` to `turn 33`, and says "the cars turn too slowly to face
the same way on every lap".

It takes a short lap for the turning speed. Of 6,000 random small loops it hit 150, nearly all at
`turn 20` or less. At the default of 90, it takes speeds of about 3 m/s.

### For the owner to decide
NOTES.md names each of these, so none is a bug. Each was tried, and could mislead a designer.

1. **Should `pace` pay any ride time for one more rider?** `pace rides/manor.ride --cars 9-11`
   prints 436.6 riders per hour in all three rows, and chooses 11 cars. Their mean ride is 203.5 s,
   against 164.5 s for 9. They win by 128 riders in 1.7 million, which the table doesn't show.
2. **Should hurrying past a leak hide it?** Nothing is seen between ticks, and a path's own speed
   makes a tick's step up to a metre. In 100 evenings, the ride below has 9,438 spoiled scenes. With
   3.5 on its first path it has none, and `map` shows no leak, though the line of sight is still there.

       plan
       ...............
       .#####.#######.
       .#...........#.
       .######.######.
       .###.......###.
       .###.......###.
       ...............
       end
       station 0,0
       path 14,0 look right speed 3
       path 14,6
       path 11,6 look south
       path 9,6 look east
       path 0,6 look north
       path 0,0 look west
       scene Imp ghost 7,5 cue 7,6 play 3 reset 5
       cars 3
       seats 4
       speed 1
       gap 2
       board 8 to 30

3. **Is the gap only along the track?** SPEC.md says that cars "never come closer than the stated
   gap". On a loop whose legs are in neighbouring rows, cars with `gap 5` pass a metre apart. And
   `gap 0.001` lets 200 cars run on 22 m of track. Neither gets a warning.
4. **Do riders get off in no time?** If their car is going to leave empty, a ghost in view from the
   station starts to creep back in the tick that they pull in, even with `board 10`. Real riders would
   still be in their seats, and the report says nothing.
5. **May a held car turn past a scene that's ready?** It never does, so a ride can be reported as
   jammed, "with riders unable to look away", when they could. One with a 40 degree view ran freely
   until it got a second scene, with a ghost square on each side of a queue's view of the first.
6. **Is following a slower car one hold?** This is NOTES.md's open question. With 0.4 past its ghosts
   and 1.5 elsewhere, the manor reports 2,434 holds "behind a car" an evening, for 547 parties.
