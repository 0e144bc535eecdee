// The menu of studies that have been replaced.
