# Tally Sheet Audit Draw

An HTTP service that stores election night tally scans against a manifest, and draws a repeatable
sample of them to check against the paper.
