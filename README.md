# haunt

Simulates a haunted house ride, so that its designer can see whether the surprises survive slow
boarding. It works out what can be seen from each track position as bit masks, and then runs cars,
doors and ghosts together through many evenings.

    stet build -o haunt
    ./haunt run rides/manor.ride                  # 1,000 evenings: holds, spoiled scenes, riders per hour
    ./haunt run rides/leaky.ride -n 50 --seed 1   # the same house, with a window in the wrong place
    ./haunt show rides/leaky.ride --evening 1 --at 0:00:41.6   # the moment that its report names
    ./haunt run rides/park.ride -n 3000           # a park-sized ride, with 20 scenes
    ./haunt map rides/leaky.ride                  # the plan, and what's seen from where

`run` exits with 1 if a scene was spoiled or the ride jammed. Every command exits with 2 for bad
input, and with 3 if its output was lost.

## How the ride behaves
- **Scenes.** A ghost leaps when an occupied car reaches its cue. It stays out until no occupied car
  can see it, and then resets.
- **Holds.** Until a scene is ready, cars wait at the last place before its cue from which they can't
  see it, with its door shut. A car also stops if going on would cut its riders' view of a leap
  short, or show them a reset.
- **Doors** open for a car as it comes up, unless that would show anyone a reset.
- **Cars** turn toward each path's viewing direction as they go. A held car turns its back on a scene
  that's in use or spent, so that it can reset, and turns back before it moves.

What's left for the designer to fix is in the report. A scene is **spoiled** for a party that sees
its ghost out before their own turn. The ride **jams** if no car can ever move again.

## A ride file
[rides/manor.ride](rides/manor.ride) is a whole one. Lines can be in any order, apart from the paths,
and `//` starts a comment. A square is written `column,row`, from `0,0` at the top left.

| Line | Meaning | Default |
|-|-|-|
| `plan`, a drawing, `end` | Each character is a square metre: `#` wall, `+` door, `.` or space floor | |
| `station 7,4` | Where riders get off and on | |
| `path 21,4 look at 19,1` | A straight leg to this square. The last ends at the station. Cars look `ahead`, `back`, `left`, `right`, `north`, `east`, `south`, `west`, `at` a square, or a number of degrees from north | `look ahead` |
| `scene Bride ghost 19,1 cue 16,4 play 3 reset 5` | One or more squares for the ghost, a square of track for its cue, and its times in seconds | none |
| `cars 7`, `seats 4` | How many cars, and seats in each | |
| `speed 0.8`, `gap 2.5` | Metres a second, and the least metres between cars | |
| `board 8 to 12` | Seconds that a car stands at the station | |
| `slow 6% 20 to 60` | The share of parties that are slow, and their extra seconds | none |
| `empty 5%` | The share of cars that leave empty | `0%` |
| `view 100`, `turn 90` | Degrees that riders see, and degrees a second that a car turns | `100`, `90` |
| `door 1` | Seconds for a door to open or shut | `1` |
| `hours 4` | How long an evening lasts | `4` |

A ride can have up to 64 scenes and 64 doors, one for each bit of a mask, and a lap of up to an hour.

## How it's fast
There are two ways to run an evening, and they give the same figures.
- **In a batch** ([src/batch.stet](src/batch.stet)), up to 512 evenings run side by side, with one
  bit for each in every fact. The ride becomes a circuit of ANDs and ORs, which is worked once a
  tick for all of them. `run` does this for more than about a hundred evenings of an ordinary ride.
- **By itself** ([src/evening.stet](src/evening.stet)), an evening skips from one event to the next.
  That's for `show`, for a few evenings, and for rides that are mostly idle or whose batch would
  take more than about 32 MB. [src/estimate.stet](src/estimate.stet) chooses.

| On four cores with AVX-512 | Evenings | Seconds | Peak MB |
|-|-|-|-|
| rides/manor.ride, 4 hours | 10,000 | 0.25 | 4 |
| rides/leaky.ride, 4 hours | 10,000 | 0.35 | 4.5 |
| rides/park.ride, 6 hours | 3,000 | 0.45 | 9.5 |

With only AVX2, they take up to twice as long. A change to a rule has to be made in both ways, and
in the tests' plain version.

## What's proved and what's tested
These decisions are proved for every input, both in a batch and in an evening by itself:
- A reset begins for exactly the spent scenes that aren't among those seen, and no timer begins one.
- An open door doesn't begin to close while a car calls it.

In a batch, it's also proved that a shut door doesn't begin to open if it's told that this would
show a reset, and that in every tick cars keep their order and the gap. In both, a door is proved to
be in one state alone.

These are proved for both as well:
- Other cars aside, a car is stopped exactly when a scene at its hold isn't ready, its riders would
  leave a leap or see a reset, or a door that it needs isn't fully open.
- A car that sets off stays a full gap behind the car ahead, even if that one stops for good.
- A view's masks show a scene exactly when it's in the clear, or all doors on a line to it are ajar.

That these decisions are given the right facts is only tested, and so is all else: the geometry, the
placing of holds, turning, the scheduling, the circuit and the report. On hundreds of random, badly
designed rides, an audit checks every tick against rules 1 to 6 in [NOTES.md](NOTES.md), with a
track and geometry of its own. It does so for an evening by itself and for one evening of a batch,
and the two have to agree in every tick. Their figures have to equal those of a plain version.
