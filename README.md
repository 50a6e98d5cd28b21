# Hotel review scores

An HTTP service that turns guests' ratings into hotel scores. SPEC.md has the brief.
