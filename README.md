# buckets

Divides 10,000 traffic buckets among software versions by weight, and moves as few as possible when
the weights change.
