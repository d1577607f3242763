# Telescope and Dome

A simulated observatory, for testing observing software in daylight.
