# Preserves bay, as it stands

JAM JAM
=== Top: width 900, headroom 300, depth 400, bay A, height 1200 ===

HON HON HON
=== Middle: width 900, headroom 300, depth 400, bay A, height 850 ===
