# Choir practice track requests

An HTTP service that divides choir parts into passages that volunteers can comfortably sing, and
lists how to join their takes into a practice track for each voice.
