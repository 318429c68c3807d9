// The time since the ride opened, written as in 1:02:03.4.
import ./ride { scaled, ticks_per_second }

const ticks_per_minute = 60 * ticks_per_second

pub data Elapsed { tick: Int }

pub Elapsed is Shown {
  fn text(self) -> Text {
    (minutes, ticks) = (@tick / ticks_per_minute, @tick % ticks_per_minute)
    seconds = "{(ticks / ticks_per_second).zero_pad(2)}.{ticks % ticks_per_second}"
    "{minutes / 60}:{(minutes % 60).zero_pad(2)}:{seconds}"
  }
}

pub Elapsed is FromText {
  misfit = "must be a time since opening, as in 1:02:03.4"

  fn read(text: Str) -> Elapsed? {
    [hours, minutes, seconds] = text.split(':').list() else return none
    (h, m, ticks) =
      (try u32.of(try scaled(hours, 0)), try scaled(minutes, 0), try scaled(seconds, 1))
    if m >= 60 or ticks >= ticks_per_minute { return none }
    Elapsed { tick: (Int(h) * 60 + m) * ticks_per_minute + ticks }
  }
}

expect Elapsed { tick: 37_234 }.text() == "1:02:03.4"
expect Elapsed.read("0:01:02") == Elapsed { tick: 620 }

expect ["1:02", "0:60:00", "0:00:60", "0:00:01.25", "-1:00:00"].all(
  text => Elapsed.read(text) is none
)

test "a time reads back as it was written" (tick: u32) {
  expect Elapsed.read(Elapsed { tick }.text()) == Elapsed { tick }
}
