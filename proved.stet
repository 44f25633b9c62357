// A claim says nothing about a call that panics or never ends, so these lines rule out both, for
// the whole package. If they were in bitplanes.stet, every program that imports it would have to
// prove nearly all of its claims again.

must not panic
must terminate

import ./bitplanes
