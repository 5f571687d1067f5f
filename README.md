# ripple
Inserts, moves or lengthens one span in an agenda, and pushes its neighbors aside.
