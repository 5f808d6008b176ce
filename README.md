# levin

Integrates a smooth amplitude times a rapidly oscillating factor. SPEC.md describes it.
