# Preserves bay, with a higher and deeper top shelf

JAM JAM
=== Top: width 900, headroom 300, depth 480, bay A, height 1250 ===

HON HON HON
=== Middle: width 900, headroom 350, depth 400, bay A, height 850 ===
