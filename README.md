# Words Around the Honeycomb

Makes honeycomb crosswords from a list of six-letter words and their clues.
