// Says that something saved couldn't be read.
