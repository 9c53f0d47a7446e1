# Buying Back Radio Channels

An HTTP service that clears part of a crowded microwave band. SPEC.md describes it.
