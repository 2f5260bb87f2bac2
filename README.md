# Field Trip Groups
Turns returned permission slips into activity groups, chaperone assignments and bus lists, with a list of exactly what is still missing. It's a library for a school's Go office program.
