# The Van With the Parts

An HTTP service on Postgres that derives each repair van's stock, and tells dispatchers who is likeliest to finish a job in one visit.
