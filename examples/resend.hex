# A partial resend of damaged.hex. The header: switch 7, batch 300.
E1 07  80 01 07  81 02 01 2C

# Call 1 again, without its release cause.
E2 23  82 01 01
       A3 0A  84 04 55 05 01 F0  85 02 21 43
       A6 12  87 0A 20 27 01 06 09 30 15 2B 01 00  88 04 00 00 20 5C

# Call 2, with the right length.
E2 23  82 01 02
       A3 0A  84 04 55 05 01 F1  85 02 21 43
       A6 12  87 0A 20 27 01 06 09 31 00 2B 01 00  88 04 00 00 04 0C

# The resend's own trailer: 2 calls and 165 seconds.
E3 07  8A 01 02  8B 02 00 A5
