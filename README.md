# tablediff

Compares two streams of rows sorted by key, with a rule for each column, and summarizes which
columns tend to change together.
