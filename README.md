# lookalike

Finds lookalike subtrees across a forest of your own trees. SPEC.md describes it.
