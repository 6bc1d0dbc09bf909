// Which batch is today's, and so what each batch is called.
import time
import ./rules/notebook { BatchNumber, batch_of_the_day }

// This is read once, so that midnight doesn't take away a cage that's being played.
pub var todays_at_load = batch_of_today()

// The names go by this, which `check_date` brings up to date.
var todays = @todays_at_load

fn batch_of_today() -> BatchNumber {
  batch_of_the_day(time.date(Clock.now() + 1m * Window.utc_offset_minutes()))
}

pub fn check_date() { @todays = batch_of_today() }

pub fn name_of(number: BatchNumber) -> Text {
  if number == @todays { "Today's batch" } else { "Batch {number}" }
}
