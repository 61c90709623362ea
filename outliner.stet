// Rebuilds the clause hierarchy of contract text as it streams in.
