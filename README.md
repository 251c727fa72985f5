# Room to Breathe

A race of narwhals under pack ice, played over TCP with a plain line-by-line client.
