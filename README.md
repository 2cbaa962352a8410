# awaiting
Matches replies to calls in both directions over one connection.
