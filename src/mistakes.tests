// For tests of what a ride is refused for.
import ./ride { Mistake }

// Returns the line and the message of the mistake that this fails with, or else "accepted". The
// line is 0 if no one line is to blame.
pub fn verdict<T>(attempt: fn() -> T fails Mistake) -> Text {
  _ = attempt() catch e { return "{e.line else 0}: {e.message}" }
  "accepted"
}
