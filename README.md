# Play While It Downloads

A TCP server that sends a huge sampled piano in an order that makes it playable early.
