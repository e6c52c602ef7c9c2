# Cup Molding Machine

A simulated injection molding press, operated over TCP.
