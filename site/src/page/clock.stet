// A time as the run's clock shows it.
pub fn clock(seconds: Size) -> Text { "{seconds / 60}:{(seconds % 60).zero_pad(2)}" }

expect clock(5) == "0:05" and clock(300) == "5:00"
