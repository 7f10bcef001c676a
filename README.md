# baseline
A Stet package that computes what a customer would have used during a peak event, from the highest five of ten eligible weekdays. SPEC.md describes it.
