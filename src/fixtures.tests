// Names and values that several modules' tests share.
pub const start = Moment.epoch()
pub const fore = 0
pub const aft = 1

pub type ForeOrAft = Int where fore <= it <= aft
