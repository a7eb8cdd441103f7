# Appropriation Amendment Tracker

An HTTP service for a city's budget transfers. SPEC.md says what it's for.
