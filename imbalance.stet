// Finds the lines of a payment batch that keep its settlement groups from netting to zero.

must be proved
