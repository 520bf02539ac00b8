# duocore

A processor that runs two instruction sets over shared registers, as a Stet package. SPEC.md is the brief, and NOTES.md has the rules.
