# Bandwidth Tender Replay

An HTTP service that compares carriers' sealed bandwidth tariffs by replaying a month of traffic.
SPEC.md describes it, and NOTES.md lists its rules.
