# bonetrim
Keeps each mesh vertex's strongest bone weights, packs them into bytes, and divides the mesh to fit a limited bone table.
