# roa

A Stet package that computes the smallest set of route origin authorizations (ROAs) that covers
what a network announces, and nothing else.
