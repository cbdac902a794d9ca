# skillgap

A Stet package that works out which skills a student is missing from their answers.
