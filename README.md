# chartbrush

A crosshair, keyboard navigation and range brushes for a chart that you draw yourself.
