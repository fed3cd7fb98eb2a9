# Between the Boreholes

A full-screen terminal program that draws the ground between village wells. SPEC.md describes it.
