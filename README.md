# brightness
A Stet package that converts between linear light and stored pixel levels, with every boundary between levels placed exactly.
