# Can I Park Here

A library for C that says whether a vehicle may stay at a curb, and until when. See SPEC.md.
