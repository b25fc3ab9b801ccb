# Payment batch imbalance finder

A library for Rust that reads a batch file of debit and credit legs, and finds the smallest set of
lines whose removal makes every settlement group net to zero.
