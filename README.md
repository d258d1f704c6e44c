# heat_matrix

A Stet package that compresses a table of radiant heat exchange, and calculates net heat flows
directly from the packed form.
