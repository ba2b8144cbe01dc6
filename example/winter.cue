REM DATE 2026
PERFORMER "The Fermatas"
TITLE "Winter Concert"
FILE "winter.wav" WAVE
  TRACK 01 AUDIO
    TITLE "Shenandoah"
    PERFORMER "Ann Okafor"
    INDEX 00 00:00:00
    INDEX 01 00:41:20
  TRACK 02 AUDIO
    TITLE "Loch Lomond"
    PERFORMER "Ben Ruiz"
    INDEX 00 04:02:10
    INDEX 01 04:20:00
  TRACK 03 AUDIO
    TITLE "The Parting Glass"
    PERFORMER "Zoë Park"
    INDEX 00 07:55:74
    INDEX 01 08:40:30
