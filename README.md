# Segue
A library for C++ games that turns changes of mood into musical instructions that land on beats and
bars. SPEC.md has the brief, and NOTES.md has the rules.
