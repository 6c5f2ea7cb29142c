# Warehouse path reservations

A TCP server that plans robots' trips across a warehouse floor, and reserves the cells that they'll occupy. So far it only parks robots.
