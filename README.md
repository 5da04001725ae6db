# Save Files Across Seasons
An HTTP store for saved games that are played on several devices. SPEC.md describes it.
