// Times are counted in minutes, and distances in centimetres.
pub const hour = 60
pub const day = 24 * hour
pub const metre = 100
