# Sink slowly, stay down for a moment, and then stand up quickly.
# seconds  level
0.0        0
0.7        1
1.0        1
1.25       0
1.6        0
