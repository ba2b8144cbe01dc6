import ./concert { Concert }
import ./order
import ./sample_concerts { source, three_songs }

test "a draft lists the songs and the gaps" {
  expect format(three_songs()) == instructions + """

    play 1      # 00:00:15  "One" (Ann)
    play 2      # 00:00:20  "Two"
    play 3      # 00:00:12  "Three"

    gap 1 ?     # 00:00:05  before "One"
    gap 2 ?     # 00:00:10  between "One" and "Two"
    gap 3 ?     # 00:00:10  between "Two" and "Three"

    """
}

test "a draft is a running order that keeps everything and guesses nothing" {
  drafted = order.parse(format(three_songs()), three_songs())
  expect drafted.songs == [0, 1, 2] and drafted.marks == [none, none, none]
}

test "a song may have no title and no gap" {
  whole = Concert([source("FILE a WAVE\nTRACK 7 AUDIO\nINDEX 1 0:0:0", [10])])
  expect format(whole) == "{instructions}\nplay 7      # 00:00:10  track 7\n\n"
}
