# How Survey Stations Move

An HTTP service that turns daily positions of fixed survey stations into ground movement rates.
