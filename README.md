# haunt

haunt is for the designer of a haunted house ride, who wants every rider to see each ghost leap out,
and never to see it creep back. That's hard to arrange when some parties are slow to board, because
the cars bunch up behind them.

You describe the floor plan, the track and the scenes in a text file. haunt runs the cars, doors and
ghosts through many evenings with random crowds. It reports how many riders the ride carries, where
cars were held, and whether any surprise was spoiled.

## An example
These commands build haunt, and run 50 evenings of a sample ride, which is a house with five ghosts.

```
stet build -o haunt
./haunt run rides/leaky.ride -n 50 --seed 1
```

It prints this report.

```
50 evenings, 77,426 riders in 30,990 parties
Riders per hour: 387.1 (worst evening 369.8, best 406.5)
Ride time (s): mean 142.5, longest 292.3
Spoiled scenes: 30,167
Jammed evenings: 0

Scene   Leaps  Spoiled  First spoiled
Bride  30,990        0  -
Raven  30,990   30,167  evening 1 at 0:00:41.6
Organ  30,990        0  -
Hound  30,990        0  -
Widow  30,990        0  -

Holds          Count  Per evening  Mean (s)  Longest (s)
behind a car  65,327       1306.5      10.5         95.5
at a door      1,990         39.8       1.9          5.1
before Bride  19,874        397.5      11.5         79.3
before Raven  30,767        615.3      13.1         92.8
```

The ride never jams, but the Raven is spoiled for nearly every party: they see it out before their
own turn. To find out why, draw the moment that the report names.

```
./haunt show rides/leaky.ride --evening 1 --at 0:00:41.6
```

That shows the Raven leaping for car 1, while cars 2 and 3 see it too, through a window in the
Bride's room. [rides/manor.ride](rides/manor.ride) is the same house with the window walled up. In
the same 50 evenings nothing is spoiled there, and it carries 430.7 riders an hour.

## The commands
| Command | What it does |
|-|-|
| `haunt run RIDE` | It runs 1,000 evenings, or as many as `-n` says, and prints the report. `--seed` chooses the crowds. |
| `haunt show RIDE --at TIME` | It draws one moment of one evening. |
| `haunt map RIDE` | It draws the plan, and lists what can be seen from where. |
| `haunt pace RIDE` | It tries several fleets and dispatch intervals, and chooses the best. |

`run` exits with 1 if a scene was spoiled or the ride jammed, and `pace` if no setting will do. Every
command exits with 2 for bad input, and with 3 if its output was lost.

## How the ride behaves
Time moves in ticks of a tenth of a second. [NOTES.md](NOTES.md) has the finer points of these rules.
- **Scenes.** A ghost leaps when an occupied car reaches its cue. It stays out until no occupied car
  can see it, and then resets. It has to be in view from its cue, if only through doors that have
  begun to open for that car. If such a door is kept shut, riders wait for it a step short of the cue.
- **Holds.** Until a scene is ready, cars wait at the last place before its cue from which they can't
  see it, even through a door that's opening for them. A car also stops if going on would cut its
  riders' view of a leap short, or show them a reset.
- **Dispatch.** A party that has boarded is held at the station until the interval has passed since
  the last party left. Empty cars ignore it.
- **Speeds.** A path can have a speed of its own, and a car changes speed at once. Cars keep the same
  gap in metres everywhere, so one that catches up with a slower car follows it in stops and starts.
  Each of those stops is a hold "behind a car".
- **Doors** open for a car as it comes up, unless that would show anyone a reset.
- **Cars** turn toward each path's viewing direction as they go. A held car turns its back on a scene
  that's in use or spent, so that it can reset, and turns back before it moves.

What's left for the designer to fix is in the report. A scene is **spoiled** for a party that sees
its ghost out before their own turn. The ride **jams** if no car can ever move again. The
**ride time** is from leaving the station to pulling in, for the parties that got to the end.

### Three limits to design around
- **A hold can be inside the scene's room.** It isn't always outside a shut door, since any blind
  spot will do, however brief. In the manor, cars go through the Organ's door and face it before they
  reach its hold, so with a slower reset it would be spoiled. `map` shows where each hold is.
- **A glimpse between two ticks is missed.** Sight is only worked out every tenth of a second, so a
  fast path can hide a narrow leak from both `run` and `map`. Try the path slower to look for one.
- **A car stops to finish a leap even if a closing door would still have shown it.** So the report can
  have holds "to finish" a scene that a real ride might do without.

## Choosing a fleet and an interval
    haunt pace RIDE [--cars LIST] [--dispatch LIST] [--mean-ride SECONDS] [-n EVENINGS] [--seed N]

This runs the ride with each pair of values, up to 1,000 pairs, and prints a row of `run`'s figures
for each. A list has values and ranges between commas, as in `0,18-21,24.5`, and a range goes up in
ones. A list that's left out means the ride's own value. For example:

    ./haunt pace rides/manor.ride --cars 5-8 --dispatch 0,18-21 --mean-ride 112

A row will do if some party got to the end, nothing was spoiled, no evening jammed, and its mean ride
is within any `--mean-ride`. The best of those has the most riders per hour. Ties go to the shorter
mean ride, and then to the earlier row. All figures are compared as they're printed.

## A ride file
[rides/manor.ride](rides/manor.ride) is a whole one. Lines can be in any order, apart from the paths,
and `//` starts a comment. A square is written `column,row`, from `0,0` at the top left. A number
may have at most the decimal places in the last column, and a zero at its end counts as one.

| Line | Meaning | Default | Decimal places |
|-|-|-|-|
| `plan`, a drawing, `end` | Each character is a square metre: `#` wall, `+` door, `.` or space floor | | |
| `station 7,4` | Where riders get off and on | | 0 |
| `path 21,4 look at 19,1` | A straight leg to this square. The last ends at the station. Cars look `ahead`, `back`, `left`, `right`, `north`, `east`, `south`, `west`, `at` a square, or a number of degrees from north | `look ahead` | 1, for degrees |
| `path 21,4 look left speed 0.5` | A path may end with its own speed, from 0.01 to 10 like the ride's | the ride's `speed` | 2 |
| `scene Bride ghost 19,1 cue 16,4 play 3 reset 5` | One or more squares for the ghost, a square of track for its cue, and its times in seconds | none | 1, for times |
| `cars 7`, `seats 4` | How many cars, and seats in each | | 0 |
| `speed 0.8`, `gap 2.5` | Metres a second on each path that gives no speed, and the least metres between cars, along the track | | 2 for `speed`, 3 for `gap` |
| `board 8 to 12` | Seconds that a car stands at the station | | 1 |
| `slow 6% 20 to 60` | The share of parties that are slow, and their extra seconds | none | 1 |
| `empty 5%` | The share of cars that leave empty | `0%` | 1 |
| `dispatch 20` | The least seconds between two parties leaving the station, up to 3600 | `0` | 1 |
| `view 100`, `turn 90` | Degrees that riders see, and degrees a second that a car turns | `100`, `90` | 1 for `view`, 0 for `turn` |
| `door 1` | Seconds for a door to open or shut | `1` | 1 |
| `hours 4` | How long an evening lasts | `4` | 2 |

Paths in a row with the same speed form a stretch, and the station always ends one. A stretch takes
its length over its speed, rounded up to a tenth of a second, and the lap takes the sum of those.

A ride can have up to 64 scenes and 64 doors, one for each bit of a mask, and a lap of up to an hour.

## What's proved and what's only tested
haunt runs a few evenings one at a time, but runs many side by side, in batches. Less is proved of a
batch, and `run` and `pace` usually use batches for their default of 1,000 evenings. This table says
what's proved of every tick. Its rules are numbered as in [NOTES.md](NOTES.md).

| Rule | An evening by itself | A batch |
|-|-|-|
| 1. A reset begins only when no occupied car can see it | proved | only tested |
| 2. No rider sees a ghost creep back | proved | only tested |
| 3. Riders set off each scene whose cue they come to, and see it for as long as it plays | proved | only tested |
| 4. No car goes past the hold of a scene that's marked as not ready | proved | proved |
| 5. Cars keep their order, and their gap along the track | proved | proved |
| 6. Every door that a car is in is fully open | proved | proved |
| 8. No two parties leave the station closer together than the interval | proved | proved |

These proofs say nothing of the time between two ticks. They also take four things on trust, which
are only tested:
- The chart that haunt works out beforehand is right about where the track, the holds, the cues and
  the doors are, how many steps make the gap, and what can be seen from where.
- A scene is marked as ready only once it has reset.
- A held car is given the right view as it turns away and back.
- A batch knows which cars have riders, which rule 8 depends on.

A few smaller facts that the proofs need, such as that the cars' starting line fits on the track, are
checked on every run. haunt would stop if one were false.

Two things are proved of the figures. Given its rows, `pace` chooses the best that will do, and
chooses none only if none will. And the mean ride is the total time over the number of parties,
rounded half up. Timing the rides and filling in the rows are only tested.

Take everything else as only tested. That includes reading and refusing a ride, how long plays, resets
and door swings last, and that the ride keeps going. It also includes the report (rule 7), that `pace`
agrees with `run` (rule 9), the lap time (rule 10), and that `pace`'s table explains its choice
(rule 11). The tests run both engines on hundreds of random, badly designed rides. An audit with
geometry of its own checks each tick against rules 1 to 6 and 8, and the engines' figures have to
equal each other's and those of a slow, plain version.

To check it all, run `stet prove --thorough`, and then `stet test --thorough --scripts`.

## A guide to the code
Start with [src/main.stet](src/main.stet), which is the command line. It reads a ride, makes a chart
of it, and hands that to a command. Then read [src/chart.stet](src/chart.stet), and the top of
[src/single/evening.stet](src/single/evening.stet), which lists what happens in each tick.

There are two engines for running evenings, and they give the same figures.
- **An evening by itself** skips from one event to the next. That's for `show`, for a few evenings,
  and for rides that are mostly idle or whose batch would take more than about 32 MB on each core.
- **A batch** runs up to 512 evenings side by side, with one bit for each in every fact. The ride
  becomes a circuit of ANDs and ORs, which is worked once a tick for all of them. `run` does this for
  more than about a hundred evenings of an ordinary ride.

| The job | Where it is in src/ |
|-|-|
| Reading the ride and the options | `ride`, `plan`, `choices` and `elapsed` |
| Making the chart, which says what's at each track position and, as bit masks, what's seen from it | `chart`, with `track`, `ruler`, `survey`, `sight` and `openings` |
| An evening by itself | single/, where `evening` schedules the changes and `stage` makes them |
| A batch | batch/, where `batch` runs a tick and `wiring` builds the circuit. Read `lanes`, `belt` and `wire` first |
| What both engines share, besides the chart | `crowd` for the parties, and `tally` for the outcome |
| Running many evenings | `season`, with `estimate` to choose the engine, and `pace` to try many settings |
| Writing the answers | `report`, `drawing` and `figures` |
| Testing each command | commands/ |
| Checking the engines, in tests | `audit` and the three `plain_` files, on the rides in `samples` |

The engines, the spec functions that the claims use, the audit and the plain version check one
another, so keep them apart. A change to a rule has to be made in each. To try a new kind of ride in
all of them, add it to `Feature` in [src/samples.tests](src/samples.tests).

## How fast it is
| On four cores with AVX-512 | Evenings | Seconds | Peak MB |
|-|-|-|-|
| rides/manor.ride, 4 hours | 10,000 | 0.25 | 5 |
| rides/leaky.ride, 4 hours | 10,000 | 0.4 | 5 |
| rides/park.ride, 6 hours | 3,000 | 0.5 | 12 |

With only AVX2, they take up to twice as long. A dispatch interval costs next to nothing, and `pace`
takes one such run for each pair. Changes of speed do cost time, since the gap is then a different
number of positions from place to place ([src/batch/lookahead.stet](src/batch/lookahead.stet)). With 0.4 past
its ghosts and 1.5 elsewhere, the manor takes nearly three times as long.
