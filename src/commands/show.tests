// Tests of `haunt show`.
import server/scenarios { CommandResult, run_command, write_file }
import ../main { expect_answer, with_tool }
import ../samples { bride, jamming, two_room_text }
import ./rides { creeping_house, house, imp_and_bat, small_loop, steady }

test "show draws the cars, doors and scenes at one moment" with scenarios {
  expected = """
    Evening 1 at 0:01:00.0

      0    5    10   15
    0 ################
    1 #     #        #
    2 # @.>.+...>.. B#
    3 # .   #     .  #
    4 # .   ######.###
    5 # .   #     .  #
    6 # ...</......  #
    7 #     #        #
    8 ################
    ^>v< riders, as they face  o empty car  + shut  / swinging  _ open

    Car  Riders  Faces  At            Sees   Held
      1       2    270  5,6 (21.4 m)  -      -
      2       1     90  10,2 (8.1 m)  Bride  -
      3       2     90  4,2 (2.0 m)   -      before Bride

    State      Scenes
    ready      -
    booked     -
    playing    Bride
    spent      -
    resetting  -

    """
  with_tool(() => {
    expect run_command("show small --at 0:01:00") == CommandResult { stdout: expected }
    expect run_command("show small --at 1:00:00").stdout == "Evening 1 ended at 0:07:01.2.\n"
    expect run_command("show small --at soon").exit_code == 2
    write_file("jamming", jamming)
    expect run_command("show jamming --at 1:00:00").stdout
      .starts_with("Evening 1 at 1:00:00.0, jammed")
  })
}

test "show says that the ride has jammed, at the moment that the report names" with scenarios {
  with_tool(() => {
    write_file("jamming", jamming)
    expect run_command("run jamming -n 1").stdout.contains("First jam: evening 1 at 0:00:28.1,")
    expect run_command("show jamming --at 0:00:28.1").stdout
      .starts_with("Evening 1 at 0:00:28.1, jammed\n")
  })
}

test "show names a hold for dispatch" with scenarios {
  expected = """
    Evening 1 at 0:00:10.0

      0    5    10
    0 ###############
    1 #      #     B#
    2 # ..>..+...>. #
    3 # .    #    . #
    4 ##+#########+##
    5 # .    #    . #
    6 # .....+..... #
    7 #H     #      #
    8 ###############
    ^>v< riders, as they face  o empty car  + shut  / swinging  _ open

    Car  Riders  Faces  At            Sees   Held
      1       1     63  11,2 (7.0 m)  Bride  -
      2       1     83  4,2 (0.0 m)   -      for dispatch

    State      Scenes
    ready      Hound
    booked     -
    playing    -
    spent      Bride
    resetting  -

    """
  ride = "{house}\n{steady}\ncars 2\ndispatch 20"
  expect_answer("show house.ride --at 0:00:10.0", ride, 0, expected)
}

test "show puts a car where its paths' speeds have brought it" with scenarios {
  expected = """
    Evening 1 at 0:00:20.0

      0    5    10
    0 ###############
    1 #      #     B#
    2 # ..@..+..... #
    3 # .    #    . #
    4 ##+#########v##
    5 # .    #    . #
    6 # .....+..... #
    7 #H     #      #
    8 ###############
    ^>v< riders, as they face  o empty car  + shut  / swinging  _ open

    Car  Riders  Faces  At             Sees  Held
      1       1    145  12,4 (10.0 m)  -     -

    State      Scenes
    ready      Hound
    booked     -
    playing    -
    spent      -
    resetting  Bride

    """
  ride = "{creeping_house()}\n{steady}\ncars 1"
  expect_answer("show house.ride --at 0:00:20.0", ride, 0, expected)
}

test "cars face as on the lap that they settle into" with scenarios {
  expected = """
    Evening 1 at 0:00:06.0

      0    5
    0 @.....
    1 <    .
    2 ......
    ^>v< riders, as they face  o empty car  + shut  / swinging  _ open

    Car  Riders  Faces  At           Sees  Held
      1       1    303  0,1 (1.0 m)  -     -

    State      Scenes
    ready      -
    booked     -
    playing    -
    spent      -
    resetting  -

    """
  ride = small_loop("look back", "look right", 30)
  expect_answer("show house.ride --at 0:00:06.0", ride, 0, expected)
}

test "a car waits short of the cue while a reset keeps the door shut" with scenarios {
  // The Bat is still resetting when the car comes round again.
  ride = imp_and_bat("board 5")
  with_tool(() => {
    write_file("house.ride", ride)
    waiting = run_command("show house.ride --at 0:00:42.0").stdout
    expect waiting.contains("4,1 (3.9 m)  -     at a door\n")
    expect waiting.contains("booked     Imp\nplaying    -\nspent      -\nresetting  Bat\n")
    leaping = run_command("show house.ride --at 0:00:44.0").stdout
    expect leaping.contains("4,1 (4.0 m)  Imp Bat") and leaping.contains("playing    Imp\n")
  })
}

test "show draws a car that has turned away from a reset" with scenarios {
  expected = """
    Evening 1 at 0:01:31.0

      0    5    10   15
    0 ################
    1 #     #        #
    2 # ^.>.+...v.o B#
    3 # .   #     .  #
    4 # o   ######o###
    5 # .   #     .  #
    6 # o.o.o.o.o.o  #
    7 #     #        #
    8 ################
    ^>v< riders, as they face  o empty car  + shut  / swinging  _ open

    Car  Riders  Faces  At             Sees  Held
      1       2    144  10,2 (8.0 m)   -     behind a car
      2       1     90  4,2 (2.0 m)    -     before Bride
      3       1      9  2,2 (0.0 m)    -     -
      4       0      0  2,4 (26.0 m)   -     -
      5       0    279  2,6 (24.0 m)   -     -
      6       0    270  4,6 (22.0 m)   -     -
      7       0    270  6,6 (20.0 m)   -     -
      8       0    270  8,6 (18.0 m)   -     -
      9       0    270  10,6 (16.0 m)  -     -
     10       0    189  12,6 (14.0 m)  -     -
     11       0    180  12,4 (12.0 m)  -     -
     12       0     99  12,2 (10.0 m)  -     -

    State      Scenes
    ready      -
    booked     -
    playing    -
    spent      -
    resetting  Bride

    """
  ride = two_room_text("{bride}\ncars 12\nboard 2\nslow 20% 40\nempty 20%\nhours 0.1")
  expect_answer("show house.ride --at 0:01:31.0", ride, 0, expected)
}

test "show says when a finished evening ended" with scenarios {
  ride = two_room_text("{bride}\ncars 1\nboard 2\nhours 0.05")
  expect_answer("show house.ride --at 1:00:00", ride, 0, "Evening 1 ended at 0:03:00.0.\n")
}
