# damp

A Stet package that lays a coarse thermal image over an ordinary photograph.
