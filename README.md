# bitplanes

A Stet package for integer vectors that are kept as one bitmap per binary digit.
