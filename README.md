# vic

A virtual interrupt controller for small hypervisors, as a Stet package. SPEC.md describes it.
