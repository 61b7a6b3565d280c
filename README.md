# Surf heat judging

An HTTP service for judging surf heats. SPEC.md says what it has to do.
