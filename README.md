# A Ramp at Every Stop

An HTTP service that books station staff to meet passengers with a ramp at each end of every ride.
SPEC.md describes it.
