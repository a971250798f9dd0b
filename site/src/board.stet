// The patch of sky that a greeting is written on, in meters. The plane may turn outside it.
pub const width = 1200
pub const height = 600
