# Pickup insertion dispatcher

An HTTP service that slots new jobs into live courier routes, at the cheapest position that respects
each vehicle's capacity and every promised time window.
