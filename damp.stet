// Lays a coarse thermal image over an ordinary photograph.

pub module
