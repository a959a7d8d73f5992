// Decides which video server channel preloads each clip of a live show.
