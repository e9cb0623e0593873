Twenty raised beds and a water line on a vacant lot.
