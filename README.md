# Published container lists

An HTTP service that publishes an archive's finding aids. SPEC.md says what it's for.
