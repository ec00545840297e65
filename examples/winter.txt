# Breakfast bay, winter

TEA TEA
TEA TEA COCO COCO COF COF COF [40] HON HON
=== Top: width 900, headroom 300, depth 400 ===

                JAM JAM JAM
OAT OAT OAT OAT JAM JAM JAM
=== Bottom: width 900, headroom 280, depth 450 ===
