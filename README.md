# Subscribing in Midflight
Tells researchers when birds enter or leave an area. SPEC.md has the brief, and NOTES.md the rules.
