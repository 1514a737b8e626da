// Keeps the lines of pasted text from being joined into one row unseen.
