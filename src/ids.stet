// The ids of accounts, builds, uses and rollouts, which customers see in replies and in cursors.
import codec

const time_digits = 14

// It starts with the time. `tx.new_id()` does too, but it counts up while the clock hasn't moved
// on, and so tells a customer how many writes the others have made.
pub fn new(now: Moment) -> Text { starting_at(now.micros()) }

// For a list that's oldest first, even if the clock has stood still or gone back. `last` is the id
// at its end, and has to be the same customer's.
pub fn after(last: Text?, now: Moment) -> Text {
  id = last else return new(now)
  time = id[..time_digits].parse_digits(16) else panic("an id starts with its time")
  starting_at(max(now.micros(), time + 1))
}

fn starting_at(micros: Int) -> Text { "{micros.hex(time_digits)}{codec.hex(Random.bytes(9))}" }
