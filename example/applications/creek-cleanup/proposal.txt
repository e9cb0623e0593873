Tools and native plants for a mile of the creek's bank.
