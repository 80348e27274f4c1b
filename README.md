# Safeguards That Fail Together

A full-screen terminal program for checking whether the safeguards against a hazard are really separate. SPEC.md describes it.
