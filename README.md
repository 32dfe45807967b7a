# Boules on Squared Gravel
A bowling contest without aim or luck, for a terminal of at least 80 by 24.

    stet build
    tmp/main
