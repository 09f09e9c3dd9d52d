// How much it takes before a move is advised. The page quotes these when it explains the advice.
pub const days_considered = 60
pub const least_finds = 3
