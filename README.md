# Will the Bass Fit

A web page, written in Stet, that SPEC.md describes. It's being built.
