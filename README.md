# horizon

Clips lines and polygons to the visible half of a globe, in orthographic view.
