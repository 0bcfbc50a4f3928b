# frustum

Perspective and parallel cameras for Stet. SPEC.md says what the package is for.
