# ais

Decodes recorded AIS ship broadcasts. SPEC.md says what it has to do.
