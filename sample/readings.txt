parcel | 14-220-031

1978-00412 | ok
2008-00950 | ok
# The deed spells Felix's name correctly. Only the index doesn't.
2019-04410 | deed | | BRANDT CLARA; BRANDT FELIX |
# The seller has a recorded release that the index left out.
2015-01100 | release | 20150601 | 2006-03341
