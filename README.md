# onespiral
Fills a shape with inward rings, and splices them into one unbroken spiral path. SPEC.md describes it.
