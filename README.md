# Junction
A library, called from C, that decides which lights are green at a simulated intersection. SPEC.md says what it's for, and NOTES.md has its rules.
