1400green=20