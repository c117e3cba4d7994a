# Wedding Camera Clock Table

A full-screen terminal program that puts the clips of several cameras on one timeline.
