# Collision Statement Interview

An HTTP service that helps a motorist describe a minor collision. SPEC.md is its brief.
