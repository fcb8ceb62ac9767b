# readonce

Plans a podcast's processing so that its steps stream together where they can. SPEC.md has the brief.
