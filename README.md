# sums

Rewrites nested sums into formulas without loops. SPEC.md describes the job.
