# Ropeless trap deck unit
A TCP server that plays a boat's acoustic deck unit, and the ropeless fish traps on the seabed below it.
