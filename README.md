# Somewhere for the Bird

A text adventure in which you are lava, raising an island for a bird that has nowhere to land.
