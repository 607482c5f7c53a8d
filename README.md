# totals

A Stet package that finds which totals can be made from limited supplies of whole-number pieces.
