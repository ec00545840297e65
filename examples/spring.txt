# Breakfast bay, spring

TEA TEA TEA
TEA TEA TEA COF COF COF [40] MUS MUS
=== Top: width 900, headroom 300, depth 400 ===

            HON      JAM JAM JAM
OAT OAT OAT HON [65] JAM JAM JAM
=== Bottom: width 900, headroom 280, depth 450 ===
