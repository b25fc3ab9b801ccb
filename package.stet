stet 55

// The caller names the batch file, so it can be anywhere.
limits
  may read anything
