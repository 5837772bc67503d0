# The header: switch 7, batch 300.
E1 07  80 01 07  81 02 01 2C

# Call 1, which has a release cause.
E2 26  82 01 01
       A3 0A  84 04 55 05 01 F0  85 02 21 43
       A6 12  87 0A 20 27 01 06 09 30 15 2B 01 00  88 04 00 00 20 5C
       89 01 10

# Call 2, whose length should be 23.
E2 7B  82 01 02
       A3 0A  84 04 55 05 01 F1  85 02 21 43
       A6 12  87 0A 20 27 01 06 09 31 00 2B 01 00  88 04 00 00 04 0C

# Call 3, in indefinite lengths.
E2 80  82 01 03
       A3 80  84 04 55 05 01 F2  85 03 1A 00 FB  00 00
       A6 80  87 0A 20 27 01 06 03 32 00 2D 05 00  88 04 00 10 00 0C  00 00
       00 00

# Padding.
FF FF FF FF

# The trailer: 3 calls and 3,765 seconds.
E3 07  8A 01 03  8B 02 0E B5
