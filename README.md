# Old News from Port

A sea trading game where prices travel only as fast as ships.
