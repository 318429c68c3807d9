// Tests of `haunt map`.
import server/scenarios { CommandResult, run_command }
import ../main { expect_answer, with_tool }
import ./rides { creeping_house, steady }

test "map draws the ride and lists its sightlines" with scenarios {
  expected = """
      0    5    10   15
    0 ################
    1 #     #        #
    2 # @.!.+..*... B#
    3 # .   #     .  #
    4 # .   ######.###
    5 # .   #     .  #
    6 # ....+......  #
    7 #     #        #
    8 ################
    @ station  ! hold  * cue  + door  . track  A-Z ghost

    A lap is 28.0 m, and takes 28.0 s without a stop.

    Scene  Hold         Cue          In view until  For (s)  Plays (s)
    Bride  4,2 (2.0 m)  9,2 (7.0 m)  12,2 (10.3 m)      3.4        2.0

    From         To             Sees   Through open doors
    2,2 (0.4 m)  7,2 (4.5 m)    -      Bride
    7,2 (4.6 m)  12,2 (10.3 m)  Bride  -

    """
  with_tool(() => {
    expect run_command("map small") == CommandResult { stdout: expected }
  })
}

test "map gives the lap time at the paths' speeds, and metres along the track" with scenarios {
  expected = """
      0    5    10
    0 ###############
    1 #      #     B#
    2 # ..@.!+.*... #
    3 # .    #    . #
    4 ##+#########+##
    5 # .    #    . #
    6 # ...*.+.!... #
    7 #H     #      #
    8 ###############
    @ station  ! hold  * cue  + door  . track  A-Z ghost

    A lap is 28.0 m, and takes 32.0 s without a stop.

    Scene  Hold          Cue           In view until  For (s)  Plays (s)
    Bride  6,2 (1.5 m)   9,2 (5.0 m)   12,2 (8.4 m)       6.3        2.0
    Hound  9,6 (15.0 m)  5,6 (19.0 m)  2,6 (22.4 m)       3.3        2.0

    From           To            Sees   Through open doors
    4,2 (0.0 m)    8,2 (3.5 m)   -      Bride
    8,2 (3.5 m)    12,2 (8.4 m)  Bride  -
    12,6 (12.3 m)  7,6 (17.5 m)  -      Hound
    6,6 (17.6 m)   2,6 (22.4 m)  Hound  -
    2,2 (26.3 m)   4,2 (27.9 m)  -      Bride

    """
  ride = "{creeping_house()}\n{steady}\ncars 1"
  expect_answer("map house.ride", ride, 0, expected)
}
