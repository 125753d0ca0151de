# compass

Recovers an old survey crew's compass declination and chain length, and predicts where its lost
corners lie. SPEC.md describes it.
