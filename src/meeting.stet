// One meeting of a series, and the exception that it may have.
import ./days { Day, Unit }

pub type Change = canceled | moved_to(Day)

pub data Exception {
  made_for: Day,  // The usual day that its meeting had when the exception was made.
  change: Change,
}

pub data Meeting {
  day: Day,    // Its usual day, which is the one that its pattern gives it.
  unit: Unit,  // What that pattern repeats by.
  exception: Exception? = none,
}

pub fn Meeting.is_canceled(self) -> Bool {
  claim result == (@exception?.change == :canceled)

  @exception is some(made) and made.change is :canceled
}

// Returns the day that the meeting was moved to, or else its usual day.
pub fn Meeting.actual_day(self) -> Day {
  claim @exception?.change == :moved_to(result)
    or (result == @day and (@exception is none or @is_canceled()))

  if @exception is some(made) and made.change is :moved_to(day) { day } else { @day }
}
