# Notes

## Open questions about the spec
- **Is an unknown encoding reported if it reaches no delivered output?** The spec limits only
  mismatches to those that do. So it's printed, but as a note that doesn't fail the check.
- **What does a disabled source pass through?** It has no main input. It gives no image, and that's
  reported if a delivered output depends on it.
- **Is a shot with no delivered output clean?** Nothing would have been checked, so it's refused.

## Rules that must always hold
1. Every mismatch that reaches a delivered output is reported, and no other mismatch is.
2. A report names the node where each conflicting state really began.
3. A disabled operation passes its main input through unchanged.
4. Once highlights are clipped, no later conversion counts as restoring them.
5. An unknown encoding is reported once, at its source, and never passes as correct in silence.
6. A graph or a table that can't be understood is refused, and is never called clean.
