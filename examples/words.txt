baa
A cab
bad
