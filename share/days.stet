// The earliest day that a drill can be given. The server and the page both refuse one before it.
pub const first_year = 2000
pub const too_early = "A drill's day can't be before 1 January {first_year}."
