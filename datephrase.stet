// Reads the date phrases of a museum catalog.
