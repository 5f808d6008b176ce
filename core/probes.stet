// All that Levin's method needs of its polynomial: the two ends, and then the tail's coefficients.

import ./chebyshev { tail_size }
import ./lanes { Complexes }

pub const probe_count = 2 + tail_size

pub type Probes = [Complexes; probe_count]
