# glance
Prints an array of any number of dimensions within a width and a height. SPEC.md describes it.
