play 3
play 1

gap 1 introduction
gap 2 applause
gap 3 split 00:14:00
