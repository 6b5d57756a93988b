# noise
Turns independent random numbers into drifting, pink or autoregressive noise.
