# Drip Kit Field Designer
A full-screen terminal program for laying out a gravity-fed drip kit on a sloping plot.
