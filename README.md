# haunt

Simulates a haunted house ride, so that its designer can see whether the surprises survive slow
boarding. It works out what can be seen from each track position as bit masks, and then runs cars,
doors and ghosts together through many evenings.

    stet build -o haunt
    ./haunt run rides/manor.ride                  # 1,000 evenings: riders per hour, ride time, holds
    ./haunt run rides/leaky.ride -n 50 --seed 1   # the same house, with a window in the wrong place
    ./haunt show rides/leaky.ride --evening 1 --at 0:00:41.6   # the moment that its report names
    ./haunt run rides/park.ride -n 3000           # a park-sized ride, with 20 scenes
    ./haunt map rides/leaky.ride                  # the plan, and what's seen from where
    ./haunt pace rides/manor.ride --cars 5-8 --dispatch 0,18-21 --mean-ride 112   # the best setting

`run` exits with 1 if a scene was spoiled or the ride jammed, and `pace` if no setting will do. Every
command exits with 2 for bad input, and with 3 if its output was lost.

## How the ride behaves
- **Scenes.** A ghost leaps when an occupied car reaches its cue. It stays out until no occupied car
  can see it, and then resets. It has to be in view from its cue, if only through doors that have
  begun to open for that car. If such a door is kept shut, riders wait for it a step short of the cue.
- **Holds.** Until a scene is ready, cars wait at the last place before its cue from which they can't
  see it, even through a door that's opening for them. A car also stops if going on would cut its
  riders' view of a leap short, or show them a reset.
- **Dispatch.** A party that has boarded is held at the station until the interval has passed since
  the last party left. Empty cars ignore it.
- **Speeds.** A path can have a speed of its own, and a car changes speed at once. Cars keep the same
  gap in metres everywhere, so one that catches up with a slower car follows it in stops and starts.
  Each of those stops is a hold.
- **Doors** open for a car as it comes up, unless that would show anyone a reset.
- **Cars** turn toward each path's viewing direction as they go. A held car turns its back on a scene
  that's in use or spent, so that it can reset, and turns back before it moves.

What's left for the designer to fix is in the report. A scene is **spoiled** for a party that sees
its ghost out before their own turn. The ride **jams** if no car can ever move again. The
**ride time** is from leaving the station to pulling in, for the parties that got to the end.

### Three limits to design around
- **A hold can be inside the scene's room.** It isn't always outside a shut door, since any blind
  spot will do, however brief. In the manor, cars go through the Organ's door and face it before they
  reach its hold, so with a slower reset it would be spoiled. `map` shows where each hold is.
- **A glimpse between two ticks is missed.** Sight is only worked out every tenth of a second, so a
  fast path can hide a narrow leak from both `run` and `map`. Try the path slower to look for one.
- **A car stops to finish a leap even if a closing door would still have shown it.** So the report can
  have holds "to finish" a scene that a real ride might do without.

## Choosing a fleet and an interval
    haunt pace RIDE [--cars LIST] [--dispatch LIST] [--mean-ride SECONDS] [-n EVENINGS] [--seed N]

This runs the ride with each pair of values, up to 1,000 pairs, and prints a row of `run`'s figures
for each. A list has values and ranges between commas, as in `0,18-21,24.5`, and a range goes up in
ones. A list that's left out means the ride's own value.

A row will do if some party got to the end, nothing was spoiled, no evening jammed, and its mean ride
is within any `--mean-ride`. The best of those has the most riders per hour. Ties go to the shorter
mean ride, and then to the earlier row. All figures are compared as they're printed.

## A ride file
[rides/manor.ride](rides/manor.ride) is a whole one. Lines can be in any order, apart from the paths,
and `//` starts a comment. A square is written `column,row`, from `0,0` at the top left. A number
may have at most the decimal places in the last column, and a zero at its end counts as one.

| Line | Meaning | Default | Decimal places |
|-|-|-|-|
| `plan`, a drawing, `end` | Each character is a square metre: `#` wall, `+` door, `.` or space floor | | |
| `station 7,4` | Where riders get off and on | | 0 |
| `path 21,4 look at 19,1` | A straight leg to this square. The last ends at the station. Cars look `ahead`, `back`, `left`, `right`, `north`, `east`, `south`, `west`, `at` a square, or a number of degrees from north | `look ahead` | 1, for degrees |
| `path 21,4 look left speed 0.5` | A path may end with its own speed, from 0.01 to 10 like the ride's | the ride's `speed` | 2 |
| `scene Bride ghost 19,1 cue 16,4 play 3 reset 5` | One or more squares for the ghost, a square of track for its cue, and its times in seconds | none | 1, for times |
| `cars 7`, `seats 4` | How many cars, and seats in each | | 0 |
| `speed 0.8`, `gap 2.5` | Metres a second on each path that gives no speed, and the least metres between cars, along the track | | 2 for `speed`, 3 for `gap` |
| `board 8 to 12` | Seconds that a car stands at the station | | 1 |
| `slow 6% 20 to 60` | The share of parties that are slow, and their extra seconds | none | 1 |
| `empty 5%` | The share of cars that leave empty | `0%` | 1 |
| `dispatch 20` | The least seconds between two parties leaving the station, up to 3600 | `0` | 1 |
| `view 100`, `turn 90` | Degrees that riders see, and degrees a second that a car turns | `100`, `90` | 1 for `view`, 0 for `turn` |
| `door 1` | Seconds for a door to open or shut | `1` | 1 |
| `hours 4` | How long an evening lasts | `4` | 2 |

Paths in a row with the same speed form a stretch, and the station always ends one. A stretch takes
its length over its speed, rounded up to a tenth of a second, and the lap takes the sum of those.

A ride can have up to 64 scenes and 64 doors, one for each bit of a mask, and a lap of up to an hour.

## A guide to the code
Start with [src/main.stet](src/main.stet), which is the command line. It reads a ride, makes a chart
of it, and hands that to a command. Then read [src/chart.stet](src/chart.stet), and the top of
[src/single/evening.stet](src/single/evening.stet), which lists what happens in each tick.

There are two engines for running evenings, and they give the same figures.
- **An evening by itself** skips from one event to the next. That's for `show`, for a few evenings,
  and for rides that are mostly idle or whose batch would take more than about 32 MB on each core.
- **A batch** runs up to 512 evenings side by side, with one bit for each in every fact. The ride
  becomes a circuit of ANDs and ORs, which is worked once a tick for all of them. `run` does this for
  more than about a hundred evenings of an ordinary ride.

| The job | Where it is in src/ |
|-|-|
| Reading the ride and the options | `ride`, `plan`, `choices` and `elapsed` |
| Making the chart, which says what's at each track position and, as bit masks, what's seen from it | `chart`, with `track`, `ruler`, `survey`, `sight` and `openings` |
| An evening by itself | single/, where `evening` schedules the changes and `stage` makes them |
| A batch | batch/, where `batch` runs a tick and `wiring` builds the circuit. Read `lanes`, `belt` and `wire` first |
| What both engines share, besides the chart | `crowd` for the parties, and `tally` for the outcome |
| Running many evenings | `season`, with `estimate` to choose the engine, and `pace` to try many settings |
| Writing the answers | `report`, `drawing` and `figures` |
| Testing each command | commands/ |
| Checking the engines, in tests | `audit` and the three `plain_` files, on the rides in `samples` |

The engines, the spec functions that the claims use, the audit and the plain version check one
another, so keep them apart. A change to a rule has to be made in each. To try a new kind of ride in
all of them, add it to `Feature` in [src/samples.tests](src/samples.tests).

## How fast it is
| On four cores with AVX-512 | Evenings | Seconds | Peak MB |
|-|-|-|-|
| rides/manor.ride, 4 hours | 10,000 | 0.25 | 5 |
| rides/leaky.ride, 4 hours | 10,000 | 0.4 | 5 |
| rides/park.ride, 6 hours | 3,000 | 0.5 | 12 |

With only AVX2, they take up to twice as long. A dispatch interval costs next to nothing, and `pace`
takes one such run for each pair. Changes of speed do cost time, since the gap is then a different
number of positions from place to place ([src/batch/lookahead.stet](src/batch/lookahead.stet)). With 0.4 past
its ghosts and 1.5 elsewhere, the manor takes nearly three times as long.

## What's proved and what's tested
The rules are numbered as in [NOTES.md](NOTES.md). Less is proved of a batch than of an evening by
itself, and `run` and `pace` usually use batches for their default of 1,000 evenings.

### Proved of every tick
| Rule | An evening by itself ([src/single/stage.stet](src/single/stage.stet)) | A batch ([src/batch/batch.stet](src/batch/batch.stet)) |
|-|-|-|
| 1. A reset begins only when no occupied car can see it | proved | tested |
| 2. No rider sees a ghost creep back | proved | tested |
| 3. Riders set off each scene whose cue they come to, and see it for as long as it plays | proved | tested |
| 4. No car goes past the hold of a scene that isn't ready | partly proved | partly proved |
| 5. Cars keep their order, and their gap along the track | proved | proved |
| 6. Every door that a car is in is fully open | proved | proved |
| 8. No two parties leave the station closer together than the interval | proved | proved |
| A door is just one of shut, opening, open and closing | proved | proved |

These proofs say nothing of the time between two ticks. They also rely on four things that are only
tested:
- **The chart,** which is worked out from the ride beforehand. It says where the track goes, what
  can be seen from where, where the holds and doors are, and how many steps make the gap at each
  place. Finding the doors that a car overlaps at a given point is the one part that's proved.
- **That a scene is marked as ready only when it is.** For rule 4, it's proved that cars wait for
  that mark. But the proofs would allow a ghost that has leapt to be marked as ready with no reset.
- **What a held car sees as it turns away and back.** The proofs would allow it to be given the view
  for the wrong direction.
- **That a batch knows which cars have riders,** which rule 8 depends on.

### Proved of one decision
In both ways of running an evening, these decisions are right for the facts that they're given:
- A car is stopped when a scene at its hold isn't ready, its riders would leave a leap or see a
  reset, a door that it needs isn't fully open, or one that the chart says will show its riders a
  leap is shut or closing. An empty car that's pulling into the station waits out a reset too. No
  scene or door stops a car for any other reason.
- A scene is in view exactly when one of the chart's lines of sight to it has no shut door.
- The interval stops a car exactly when it has riders, is at the station, and the last party left
  less than an interval ago. That it's sent off promptly afterward is only tested.
- A reset begins for exactly the spent scenes that aren't among those seen, and no timer begins one.
- An open door doesn't begin to close while a car calls for it, and a shut one doesn't begin to open
  if it's told that this would show a reset.

In a batch, the first two also assume some things that are only tested: a car's own doors aren't
shut, nor are those that its riders have already waited for, a scene isn't ready while it resets,
riders aren't seeing a reset already, a party's own scene is hidden between its hold and its cue,
and a play lasts no longer than stated.

### Proved of the figures
Given its rows, `pace` chooses the best of those that will do, and chooses none only if none will. The
mean ride is the total time over the number of parties, rounded half up. Timing the rides and filling
in the rows are only tested, and so is that the table shows just those figures (rule 11).

### Checked on every run
The proofs need a few facts about the chart, such as that a car calls each door that it's in, and
that a ghost is in view from its cue to where a car waits for its leap to end. Those are checked as
the chart is made. It's also checked that the cars' starting line fits on the track, and in an
evening by itself, that a scene is booked before it plays. A check that failed would stop the program.

### Only tested
Everything else is only tested. That includes reading and refusing a ride, which way a car turns, how
long a play, a reset or a door's swing lasts, and that the ride keeps going. So are the report
(rule 7), that `pace` agrees with `run` (rule 9), and the lap time (rule 10).
- Refusals for a ghost that can't be seen, and for cars that turn too slowly, are compared with what
  a lone car does on random loops.
- On hundreds of random, badly designed rides, an audit checks every tick against rules 1 to 6 and
  8, with a track and sightlines of its own. It measures the gap in metres, and shares only the
  parsed ride with the program.
- It audits both an evening by itself and one evening of a batch, and those have to agree in every
  tick. Batches are also audited on rides with extreme settings, on loops of many shapes, with
  dispatch intervals, with several speeds, with cues at opening doors, and on the samples.
- The figures of both have to equal each other's, and those of a plain tick-by-tick version.
- Rows of `pace` are compared with `run` on the edited ride, both singly and in batches.
