# realjobs

Builds employment spells from payroll start and stop notices. SPEC.md describes it.
