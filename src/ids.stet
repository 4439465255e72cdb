// The ids of accounts, profiles and uses, which customers see in replies and in pages' cursors.
import codec

// It starts with the time, so that lists are oldest first. `tx.new_id()` does too, but it counts
// up while the clock hasn't moved on, and so tells a customer how many writes the others have made.
pub fn new(now: Moment) -> Text { "{now.micros().hex(14)}{codec.hex(Random.bytes(9))}" }
