// A fence stands in for all of the wide spans, which would otherwise need a mark in every stripe.
// The arbiter moves it, and each stripe has a copy. Whatever conflicts with it goes to the arbiter.

import ./spans { Span, no_bytes }

// Copies can reach a stripe out of order, so it keeps the one with the highest version.
internal data Fence { span: Span = no_bytes, version: Int = 0 }
