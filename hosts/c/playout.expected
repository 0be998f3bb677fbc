== interview
loudness     -33.68 dB
range          8.40 dB
peak         -25.59 dB
sample peak  -25.60 dB
gain         +10.68 dB, on target
== music
loudness     -10.07 dB
range          6.80 dB
peak          -1.90 dB
sample peak   -1.90 dB
gain         -12.93 dB, on target
== archive
loudness     -36.07 dB
range          6.80 dB
peak          -3.95 dB
sample peak   -6.02 dB
gain          +2.94 dB, and the ceiling leaves it 10.13 dB short
== dead
loudness     -63.26 dB
range          none
peak         -38.87 dB
sample peak  -40.00 dB
gain          +0.00 dB, too quiet, and left 40.26 dB under the target
== nothing
loudness       none
range          none
peak           none
sample peak    none
gain          +0.00 dB, too short or too quiet to measure
== show, ridden
loudness      -8.48 dB
range         25.90 dB
peak          -1.90 dB
sample peak   -1.90 dB
gain         -14.52 dB, on target
    0.000 s  -14.52 dB, -0.50 dB from the target
    1.000 s  -14.52 dB, -0.15 dB from the target
    2.000 s  -14.52 dB, +0.10 dB from the target
    3.000 s  -14.52 dB, -0.57 dB from the target
    4.000 s  -14.52 dB, -1.27 dB from the target
    5.000 s  -14.20 dB, -2.00 dB from the target
    6.000 s  -12.51 dB, -2.00 dB from the target
    7.000 s   -9.51 dB, -2.22 dB from the target
    8.000 s   -6.51 dB, -16.76 dB from the target
    9.000 s   -3.51 dB, -14.60 dB from the target
   10.000 s   -0.51 dB, -11.05 dB from the target
   11.000 s   +2.49 dB, -7.66 dB from the target
   12.000 s   +5.48 dB, -5.37 dB from the target
   13.000 s   +5.48 dB, -6.00 dB from the target
   14.000 s   +5.48 dB, -5.50 dB from the target
   15.000 s   +5.48 dB, -5.53 dB from the target
   16.000 s   +5.48 dB, pause
   17.000 s   +5.48 dB, pause
   18.000 s   +5.48 dB, pause
   19.000 s   +5.48 dB, pause
   20.000 s   +5.48 dB, pause
== a second of silence, ridden
loudness       none
range          none
peak           none
sample peak    none
gain          +0.00 dB, too short or too quiet to measure
    0.000 s   +0.00 dB, pause
    1.000 s   +0.00 dB, pause
    1.999 s   +0.00 dB, pause
== archive, in notches
loudness     -36.07 dB
range          6.80 dB
peak          -3.95 dB
sample peak   -6.02 dB
gain          +2.50 dB, and the ceiling leaves it 10.57 dB short
== dead, in notches
loudness     -63.26 dB
range          none
peak         -38.87 dB
sample peak  -40.00 dB
gain          +0.00 dB, too quiet, and left 40.26 dB under the target
== show, ridden in notches
loudness      -8.48 dB
range         25.90 dB
peak          -1.90 dB
sample peak   -1.90 dB
gain         -14.50 dB, on target, off by +0.02 dB
    0.000 s  -14.50 dB, -0.47 dB from the target
    1.000 s  -14.50 dB, -0.13 dB from the target
    2.000 s  -14.50 dB, +0.12 dB from the target
    3.000 s  -14.50 dB, -0.55 dB from the target
    4.000 s  -14.50 dB, -1.25 dB from the target
    5.000 s  -14.00 dB, -1.80 dB from the target
    6.000 s  -12.50 dB, -1.99 dB from the target
    7.000 s   -9.50 dB, -2.21 dB from the target
    8.000 s   -6.50 dB, -16.75 dB from the target
    9.000 s   -3.50 dB, -14.58 dB from the target
   10.000 s   -0.50 dB, -11.04 dB from the target
   11.000 s   +2.50 dB, -7.65 dB from the target
   12.000 s   +5.50 dB, -5.35 dB from the target
   13.000 s   +5.50 dB, -5.98 dB from the target
   14.000 s   +5.50 dB, -5.48 dB from the target
   15.000 s   +5.50 dB, -5.51 dB from the target
   16.000 s   +5.00 dB, pause
   17.000 s   +5.00 dB, pause
   18.000 s   +5.00 dB, pause
   19.000 s   +5.00 dB, pause
   20.000 s   +5.00 dB, pause
