# Orphan Tie Line Reconciler
A worker that hands a broadcast plant's tie lines to salvo panels, and reclaims the ones that no route uses any more. SPEC.md describes it.
