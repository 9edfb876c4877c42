# plates

Finds the cheapest extra barbell plates that make every weight in a training plan loadable.
