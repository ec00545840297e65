# Shelf Picture Reset Lists

`shelves` checks text drawings of supermarket shelves against real pack sizes, and turns the
difference between two drawings into instructions for the staff who move the goods.
