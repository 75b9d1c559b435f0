# Notes

## Open questions
- **Is a candidate "shared" only if two assessors marked them at the same station?** Taken as yes.
  A good interview and a poor ladder climb differ because of the candidate, so comparing them would
  blame the assessors. A panel that never marks a station twice therefore gets no adjustment.
- **Who fails a mandatory station when its assessors disagree?** Taken as whoever has a mean raw mark
  below the pass mark. One low mark doesn't fail a candidate if the mean passes.
- **Can a mistyped mark be withdrawn?** Taken as no, since the spec calls marks final. Not even the
  chair can change one.
- **Is the cutoff a total or a number of places?** Taken as a total, so a tie needs no breaking.
- **Which total decides?** Left to the chair, who is shown where the two disagree.

## Rules that must always hold
1. Assessors with no chain of shared candidates are never adjusted against each other.
2. A missing mark is never treated as zero.
3. Failing a mandatory station can't be offset by other scores or by any adjustment.
4. An assessor sees only their own marks, and only the chair sees anything worked out from marks.
5. A mark is final: once it's acknowledged, it's never changed, lost or counted twice.
6. The chair is told of every candidate whose side of the cutoff depends on the adjustment.
