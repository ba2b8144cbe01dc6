# recut

Reads the CUE sheets of a live concert, and drops and reorders its songs.
