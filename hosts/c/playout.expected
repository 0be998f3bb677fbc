== interview
loudness     -33.68 dB
range          8.40 dB
peak         -25.59 dB
sample peak  -25.60 dB
gain         +10.68 dB, on target
== music
loudness     -10.07 dB
range          6.80 dB
peak          -1.90 dB
sample peak   -1.90 dB
gain         -12.93 dB, on target
== archive
loudness     -36.07 dB
range          6.80 dB
peak          -3.95 dB
sample peak   -6.02 dB
gain          +2.94 dB, and the ceiling leaves it 10.13 dB short
== dead
loudness     -63.26 dB
range          none
peak         -38.87 dB
sample peak  -40.00 dB
gain          +0.00 dB, too quiet, and left 40.26 dB under the target
== nothing
loudness       none
range          none
peak           none
sample peak    none
gain          +0.00 dB, too short or too quiet to measure
