# renumber
Gives a reordered list increasing whole-number labels, and keeps as many of its old labels as it can.
