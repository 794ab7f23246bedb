# routes
Finds the best trade-offs among routes that spend and refill several resources, such as time, money
and charge, while staying within limits at every step.
